// Gathers a picture's marks into groups, each of which is about one apple or one disagreement.
//
// Each mark is linked to the one that's most like it in each other report. Where several are
// equally like it, it's linked to them all. So no tie is broken by a name or by an order.
import graph
import ./geometry { hull }
import ./marks { Mark, MarkId, alike, related }

// Each report's marks have to be next to each other.
pub fn group(marks: [Mark]) -> List<List<Mark>> {
  claim every id: MarkId {
    result.sum(group => group.count(mark => mark.id == id)) == marks.count(mark => mark.id == id)
  }

  claim every group in result, mark in group { marks.has(mark) }

  group_of = group_numbers(marks)
  marks.group_by(mark => group_of.get(mark.id) else panic("every mark has a group")).values()
}

fn group_numbers(marks: [Mark]) -> Map<MarkId, Size> {
  reports = marks.chunks_by(mark => mark.report())
  extents = reports.map(report => hull(report.map(mark => mark.rect)))
  var sets = graph.UnionFind(), starts = List<Size>(), start = 0
  for at, report in reports {
    for earlier in 0..at {
      if not extents[earlier].overlaps(extents[at]) { continue }
      for link in links(reports[earlier], report) {
        _ = sets.union(starts[earlier] + link.a, start + link.b)
      }
    }

    starts.push(start)
    start += report.size
  }

  var numbers = Map<MarkId, Size>()
  for at, mark in marks { numbers[mark.id] = sets.find(at) }
  numbers
}

// Two marks, by their positions in two reports.
data Link { a: Size, b: Size, likeness: Int }

// Two marks are linked if each is the other's best match. A mark is also linked to a best match
// that prefers another, if it's mostly inside it. That's how two apples meet the one box around
// both, while an apple that's only next to another is left apart.
fn links(ours: [Mark], theirs: [Mark]) -> List<Link> {
  var found = List<Link>()
  var our_best = List.filled(ours.size, 0), their_best = List.filled(theirs.size, 0)
  for a, our in ours {
    for b, their in theirs {
      likeness = our.likeness(their)
      if likeness < related { continue }
      found.push(Link { a, b, likeness })
      our_best[a] = max(our_best[a], likeness)
      their_best[b] = max(their_best[b], likeness)
    }
  }

  found.retain(link => {
    (our, their) = (ours[link.a], theirs[link.b])
    if could_continue(our, their, link.likeness) { return true }
    match (link.likeness == our_best[link.a], link.likeness == their_best[link.b]) {
      (true, true) => true
      (true, false) => our.rect.is_mostly_in(their.rect)
      (false, true) => their.rect.is_mostly_in(our.rect)
      (false, false) => false
    }
  })

  found
}

// Two tiles' pieces are compared only where the tiles overlap. If two apples both cross that, a
// piece is often more like the other apple's than its own, so the best match can't be trusted.
fn could_continue(a: Mark, b: Mark, likeness: Int) -> Bool {
  a.id.tile != b.id.tile and a.is_cut() and b.is_cut() and likeness >= alike
}
