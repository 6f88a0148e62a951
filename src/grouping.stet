// Gathers a picture's marks into groups, each of which is about one apple or one disagreement.
//
// Reports are compared two at a time, and any of three rules can link a mark of one to a mark of
// the other:
// - One is the other's best match (`BestMatches.accept`).
// - They could be two tiles' pieces of one apple (`could_continue`).
// - One may be a slice of the other, and nothing else accounts for it (`Slices.in_doubt`).
//
// A group is all the marks that links connect. No rule breaks a tie by a name or by an order.
import graph
import ./geometry { hull }
import ./marks { Mark, MarkId, alike, related }
import ./tiling { Grid }

// Each report's marks have to be next to each other.
pub fn group(grid: Grid, marks: [Mark]) -> List<List<Mark>> {
  claim every id: MarkId {
    result.sum(group => group.count(mark => mark.id == id)) == marks.count(mark => mark.id == id)
  }

  claim every group in result, mark in group { marks.has(mark) }

  group_of = group_numbers(grid, marks)
  marks.group_by(mark => group_of.get(mark.id) else panic("every mark has a group")).values()
}

fn group_numbers(grid: Grid, marks: [Mark]) -> Map<MarkId, Size> {
  reports = marks.chunks_by(mark => mark.report())
  extents = reports.map(report => hull(report.map(mark => mark.rect)))
  var sets = graph.UnionFind(), starts = List<Size>(), start = 0
  for at, report in reports {
    for earlier in 0..at {
      if not extents[earlier].overlaps(extents[at]) { continue }
      for link in links(grid, reports[earlier], report) {
        _ = sets.union(starts[earlier] + link.a, start + link.b)
      }
    }

    starts.push(start)
    start += report.size
  }

  var numbers = Map<MarkId, Size>()
  for at, mark in marks { numbers[mark.id] = sets.find(at) }
  numbers
}

// Two marks, by their positions in reports A and B.
data Link { a: Size, b: Size, likeness: Int }

fn links(grid: Grid, a_marks: [Mark], b_marks: [Mark]) -> List<Link> {
  (candidates, best) = compare(a_marks, b_marks)
  slices = Slices(grid, a_marks, b_marks, candidates)
  var joined = candidates
  joined.retain(link => {
    (a, b) = (a_marks[link.a], b_marks[link.b])
    could_continue(a, b, link.likeness) or best.accept(link, a, b)
  })

  joined.append(slices.in_doubt(joined))
  joined
}

// The likeness of each mark's best match in the other report.
data BestMatches { of_a: List<Int>, of_b: List<Int> }

// Finds the marks that may be about the same apple, from which the rules choose their links.
fn compare(a_marks: [Mark], b_marks: [Mark]) -> (List<Link>, BestMatches) {
  var candidates = List<Link>()
  var of_a = List.filled(a_marks.size, 0), of_b = List.filled(b_marks.size, 0)
  for a, a_mark in a_marks {
    for b, b_mark in b_marks {
      likeness = a_mark.likeness(b_mark)
      if likeness < related { continue }
      candidates.push(Link { a, b, likeness })
      of_a[a] = max(of_a[a], likeness)
      of_b[b] = max(of_b[b], likeness)
    }
  }

  (candidates, BestMatches { of_a, of_b })
}

// Two marks are linked if each is the other's best match. A mark is also linked to a best match
// that prefers another, if it's mostly inside it. That's how two apples meet the one box around
// both, while an apple that's only next to another is left apart. In a tie, each is a best match.
fn BestMatches.accept(self, link: Link, a: Mark, b: Mark) -> Bool {
  match (link.likeness == @of_a[link.a], link.likeness == @of_b[link.b]) {
    (true, true) => true
    (true, false) => a.rect.is_mostly_in(b.rect)
    (false, true) => b.rect.is_mostly_in(a.rect)
    (false, false) => false
  }
}

// Two tiles' pieces are compared only where the tiles overlap. If two apples both cross that, a
// piece is often more like the other apple's than its own, so the best match can't be trusted.
fn could_continue(a: Mark, b: Mark, likeness: Int) -> Bool {
  a.id.tile != b.id.tile and a.is_cut() and b.is_cut() and likeness >= alike
}

// The links on which A's mark may be a slice of B's, and those on which B's may be a slice of A's.
data Slices { a_of_b: List<Link> = [], b_of_a: List<Link> = [] }

fn Slices.new(grid: Grid, a_marks: [Mark], b_marks: [Mark], candidates: [Link]) -> Slices {
  // Tiles that meet only at a corner show too little of the same apples to tell whose a slice is.
  (a_tile, b_tile) = (a_marks[0].id.tile, b_marks[0].id.tile)
  if a_tile == b_tile or not grid.are_in_line(a_tile, b_tile) { return Slices {} }
  Slices {
    a_of_b: candidates.filter(link => may_be_slice_of(a_marks[link.a], b_marks[link.b])),
    b_of_a: candidates.filter(link => may_be_slice_of(b_marks[link.b], a_marks[link.a])),
  }
}

// Most of the whole lies beyond the slice's cut, and three quarters of the slice lie inside the
// whole, as far as the whole's own cut.
fn may_be_slice_of(slice: Mark, whole: Mark) -> Bool {
  not whole.rect.is_mostly_in(slice.window)
    and 4 * slice.rect.shared_area(whole.rect) >= 3 * slice.rect.shared_area(whole.window)
}

// Where two apples meet in an overlap, their slices can be more like each other than like their own
// apples. So a slice is accounted for only if it's joined to a mark that can't be the slice of some
// other. If not, it's linked to all that it may be a slice of, and a reviewer gets them together.
fn Slices.in_doubt(self, joined: [Link]) -> List<Link> {
  if @a_of_b.is_empty() and @b_of_a.is_empty() { return [] }
  wholes_of_a = @a_of_b.group_by(link => link.a)
  wholes_of_b = @b_of_a.group_by(link => link.b)
  var accounted_a = Set<Size>(), accounted_b = Set<Size>()
  for link in joined {
    if not may_be_slice_of_another(wholes_of_b, link.b, link) { accounted_a.add(link.a) }
    if not may_be_slice_of_another(wholes_of_a, link.a, link) { accounted_b.add(link.b) }
  }

  @a_of_b.filter(link => not accounted_a.has(link.a))
    + @b_of_a.filter(link => not accounted_b.has(link.b))
}

// Whether the mark may be a slice of any but the one that `joined` links it to. `wholes` has each
// mark's links to those that it may be a slice of.
fn may_be_slice_of_another(wholes: Map<Size, List<Link>>, mark: Size, joined: Link) -> Bool {
  wholes.get(mark) is some(its) and its.any(link => link != joined)
}
