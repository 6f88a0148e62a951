// A box that a labeler drew, and how alike two boxes are when a tile's edge may have cut either.
import ./geometry { Rect, everywhere }
import ./tiling { Grid }

// `number` is the box's position in its report.
pub data MarkId { tile: Int, labeler: Text, number: Int }
pub MarkId is Ordered

// A box that's cut off says nothing about what lies beyond the cut. `window` is the part of the
// picture that it does speak for, which ends at each side that's cut.
pub data Mark { id: MarkId, rect: Rect, window: Rect }

pub fn Mark.new(grid: Grid, take id: MarkId, rect: Rect) -> Mark {
  claim result.id == id and result.rect == rect

  interior = grid.interior(id.tile)
  window = Rect {
    left: if rect.left < interior.left { rect.left } else { everywhere.left },
    top: if rect.top < interior.top { rect.top } else { everywhere.top },
    right: if rect.right > interior.right { rect.right } else { everywhere.right },
    bottom: if rect.bottom > interior.bottom { rect.bottom } else { everywhere.bottom },
  }

  Mark { id, rect, window }
}

pub fn Mark.is_cut(self) -> Bool { @window != everywhere }

// Marks with the same key were drawn by one labeler in one tile.
pub fn Mark.report(self) -> (Int, Text) { (@id.tile, @id.labeler) }

// Likeness is the area that two boxes share, in thousandths of the area that they cover together.
// From `related` up they may be about the same apple, and from `alike` up they agree.
pub const related = 100
pub const alike = 500

// Each box is only compared as far as the other's window goes.
fn likeness_within(a: Rect, a_window: Rect, b: Rect, b_window: Rect) -> Int {
  if not a.overlaps(b) { return 0 }
  shared = a.shared_area(b)
  1_000 * shared / (a.shared_area(b_window) + b.shared_area(a_window) - shared)
}

// For the boxes around two whole apples.
pub fn are_alike(a: Rect, b: Rect) -> Bool {
  likeness_within(a, everywhere, b, everywhere) >= alike
}

pub fn Mark.likeness(self, other: Mark) -> Int {
  likeness_within(@rect, @window, other.rect, other.window)
}

// How like the mark is to the box around a whole apple.
pub fn Mark.likeness_to(self, apple: Rect) -> Int {
  likeness_within(@rect, @window, apple, everywhere)
}

// Whether this is a fair drawing of what its tile shows of the apple. The edge of a round apple is
// much shorter than the apple, so if most of it is cut off, the mark only has to lie inside it.
pub fn Mark.fits(self, grid: Grid, apple: Rect) -> Bool {
  if @likeness_to(apple) >= alike { return true }
  is_mostly_cut_off = @is_cut() and not apple.is_mostly_in(grid.tile(@id.tile))
  is_mostly_cut_off and @rect.is_mostly_in(apple)
}
