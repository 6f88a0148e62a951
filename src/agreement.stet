// Decides whether a group of marks shows one apple that the labelers agree on.
import json { Json }
import ./geometry { Rect, average, hull }
import ./marks { Mark, alike }
import ./tiling { Grid }

pub type Reason =
  | count    // Someone saw two apples where someone else saw one.
  | missed   // Someone drew an apple where someone else drew nothing.
  | outline  // The boxes are too different.
  | cut_off  // The apple runs off a tile, and the next tile's labelers didn't both draw the rest.

pub Reason is Json

pub type Finding = agreed(Rect) | disputed(Reason)

// Two different labelers drew alike boxes in one tile.
pub fn are_paired(a: Mark, b: Mark) -> Bool {
  a.id.tile == b.id.tile and a.id.labeler != b.id.labeler and a.likeness(b) >= alike
}

// The average of a pair, which is as much of the apple as their tile shows.
data Piece { tile: Int, rect: Rect }

pub fn judge(grid: Grid, marks: [Mark]) -> Finding {
  claim if result is :agreed(_) { marks.any(a => marks.any(b => are_paired(a, b))) }

  // No labeler's drawing is overruled, and two apples that someone told apart never become one.
  claim if result is :agreed(apple) {
    every mark in marks { mark.fits(grid, apple) }
  }

  claim if result is :agreed(_) {
    every i in 0..marks.size, j in 0..i { marks[i].report() != marks[j].report() }
  }

  for at, mark in marks {
    if marks[..at].any(earlier => earlier.report() == mark.report()) { return :disputed(:count) }
  }

  pieces = pieces_of(marks)
  if pieces.is_empty() {
    return :disputed(
      if marks.any(mark => both_drew(marks, mark.id.tile)) { :outline } else { :missed }
    )
  }

  apple = hull(pieces.map(piece => piece.rect))
  for tile in grid.tiles_showing(apple) {
    if not both_drew(marks, tile) { return :disputed(:missed) }
    if not pieces.any(piece => piece.tile == tile) { return :disputed(:outline) }
  }

  if not hull(pieces.map(piece => grid.interior(piece.tile))).contains(apple) {
    return :disputed(:cut_off)
  }

  if not marks.all(mark => mark.fits(grid, apple)) { return :disputed(:outline) }
  :agreed(apple)
}

fn pieces_of(marks: [Mark]) -> List<Piece> {
  claim if not result.is_empty() { marks.any(a => marks.any(b => are_paired(a, b))) }

  var pieces = List<Piece>()
  for at, a in marks {
    if marks[..at].first_where(b => are_paired(a, b)) is some(b) {
      pieces.push(Piece { tile: a.id.tile, rect: average(a.rect, b.rect) })
    }
  }

  pieces
}

fn both_drew(marks: [Mark], tile: Int) -> Bool { marks.count(mark => mark.id.tile == tile) == 2 }
