// What a picture's other spots have near a dispute, which its verdict is checked and graded
// against.
import ./geometry { Rect }
import ./grading { Grade }
import ./marks { Mark }
import ./spots { Spot }
import ./tiling { Grid }

// The boxes that reach into a region. `unused` is the marks that a verdict gave to none of its
// boxes.
pub data Neighbors {
  region: Rect,
  agreed: List<Rect> = [],
  disputed: List<Mark> = [],
  unused: List<Mark> = [],
}

// Grades can depend on the order of the boxes, so add spots in the order of their numbers.
pub fn Neighbors.add(edit self, spot: Spot) {
  region = @region
  match spot.outcome {
    :agreed(rect) => if rect.overlaps(region) { @agreed.push(rect) }
    :reviewed(verdict) => {
      @agreed.append(verdict.rects.filter(rect => rect.overlaps(region)))
      for at, mark in spot.marks {
        if verdict.supported[at] is none and mark.rect.overlaps(region) { @unused.push(mark) }
      }
    }
    :disputed(_) => @disputed.append(spot.marks.filter(mark => mark.rect.overlaps(region)))
  }
}

// The first of a verdict's boxes that has been agreed already.
pub fn Neighbors.find_agreed(self, rects: [Rect]) -> Size? {
  rects.find_where(rect => @agreed.any(other => is_duplicate(other, rect)))
}

// The grades for settling a spot with these apples. `labelers` has each tile's.
pub fn Neighbors.grade(
  self,
  grid: Grid,
  spot: Spot,
  apples: [Rect],
  labelers: fn(Int) -> List<Text>,
) -> List<Grade> {
  grading.grade(grid, spot.marks, apples, @agreed, @disputed + @unused, labelers)
}

// This asks for seven tenths of the union, since apples that hide each other may share half of it.
pub fn is_duplicate(a: Rect, b: Rect) -> Bool {
  shared = a.shared_area(b)
  10 * shared >= 7 * (a.area() + b.area() - shared)
}
