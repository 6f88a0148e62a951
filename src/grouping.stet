// Gathers a picture's marks into groups, each of which is about one apple or one disagreement.
//
// Each mark is linked to the one that's most like it in each other report. Where several are
// equally like it, it's linked to them all. So no tie is broken by a name or by an order.
import graph
import ./geometry { hull }
import ./marks { Mark, MarkId, alike, related }
import ./tiling { Grid }

// Each report's marks have to be next to each other.
pub fn group(grid: Grid, marks: [Mark]) -> List<List<Mark>> {
  claim every id: MarkId {
    result.sum(group => group.count(mark => mark.id == id)) == marks.count(mark => mark.id == id)
  }

  claim every group in result, mark in group { marks.has(mark) }

  group_of = group_numbers(grid, marks)
  marks.group_by(mark => group_of.get(mark.id) else panic("every mark has a group")).values()
}

fn group_numbers(grid: Grid, marks: [Mark]) -> Map<MarkId, Size> {
  reports = marks.chunks_by(mark => mark.report())
  extents = reports.map(report => hull(report.map(mark => mark.rect)))
  var sets = graph.UnionFind(), starts = List<Size>(), start = 0
  for at, report in reports {
    for earlier in 0..at {
      if not extents[earlier].overlaps(extents[at]) { continue }
      for link in links(grid, reports[earlier], report) {
        _ = sets.union(starts[earlier] + link.a, start + link.b)
      }
    }

    starts.push(start)
    start += report.size
  }

  var numbers = Map<MarkId, Size>()
  for at, mark in marks { numbers[mark.id] = sets.find(at) }
  numbers
}

// Two marks, by their positions in two reports.
data Link { a: Size, b: Size, likeness: Int }

// Two marks are linked if each is the other's best match. A mark is also linked to a best match
// that prefers another, if it's mostly inside it. That's how two apples meet the one box around
// both, while an apple that's only next to another is left apart.
fn links(grid: Grid, ours: [Mark], theirs: [Mark]) -> List<Link> {
  var found = List<Link>()
  var our_best = List.filled(ours.size, 0), their_best = List.filled(theirs.size, 0)
  for a, our in ours {
    for b, their in theirs {
      likeness = our.likeness(their)
      if likeness < related { continue }
      found.push(Link { a, b, likeness })
      our_best[a] = max(our_best[a], likeness)
      their_best[b] = max(their_best[b], likeness)
    }
  }

  // Tiles that meet only at a corner show too little of the same apples to tell whose a slice is.
  (our_tile, their_tile) = (ours[0].id.tile, theirs[0].id.tile)
  slices = if our_tile != their_tile and grid.are_in_line(our_tile, their_tile) {
    Slices {
      ours: found.filter(link => may_be_slice_of(ours[link.a], theirs[link.b])),
      theirs: found.filter(link => may_be_slice_of(theirs[link.b], ours[link.a])),
    }
  } else {
    Slices {}
  }

  found.retain(link => {
    (our, their) = (ours[link.a], theirs[link.b])
    if could_continue(our, their, link.likeness) { return true }
    match (link.likeness == our_best[link.a], link.likeness == their_best[link.b]) {
      (true, true) => true
      (true, false) => our.rect.is_mostly_in(their.rect)
      (false, true) => their.rect.is_mostly_in(our.rect)
      (false, false) => false
    }
  })

  found.append(slices.in_doubt(found))
  found
}

// The links on which our mark may be a slice of theirs, and those on which theirs may be of ours.
data Slices { ours: List<Link> = [], theirs: List<Link> = [] }

// Most of the whole lies beyond the slice's cut, and three quarters of the slice lie inside the
// whole, as far as the whole's own cut.
fn may_be_slice_of(slice: Mark, whole: Mark) -> Bool {
  not whole.rect.is_mostly_in(slice.window)
    and 4 * slice.rect.shared_area(whole.rect) >= 3 * slice.rect.shared_area(whole.window)
}

// Where two apples meet in an overlap, their slices can be more like each other than like their own
// apples. So a slice is accounted for only if it's joined to a mark that can't be the slice of some
// other. If not, it's linked to all that it may be a slice of, and a reviewer gets them together.
fn Slices.in_doubt(self, joined: [Link]) -> List<Link> {
  if @ours.is_empty() and @theirs.is_empty() { return [] }
  (by_ours, by_theirs) = (@ours.group_by(link => link.a), @theirs.group_by(link => link.b))
  var our_sure = Set<Size>(), their_sure = Set<Size>()
  for link in joined {
    if not has_another(by_theirs, link.b, link) { our_sure.add(link.a) }
    if not has_another(by_ours, link.a, link) { their_sure.add(link.b) }
  }

  @ours.filter(link => not our_sure.has(link.a))
    + @theirs.filter(link => not their_sure.has(link.b))
}

fn has_another(links_by_mark: Map<Size, List<Link>>, mark: Size, link: Link) -> Bool {
  links_by_mark.get(mark) is some(its) and its.any(other => other != link)
}

// Two tiles' pieces are compared only where the tiles overlap. If two apples both cross that, a
// piece is often more like the other apple's than its own, so the best match can't be trusted.
fn could_continue(a: Mark, b: Mark, likeness: Int) -> Bool {
  a.id.tile != b.id.tile and a.is_cut() and b.is_cut() and likeness >= alike
}
