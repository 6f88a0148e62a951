// Decides whether a group of marks shows one apple that the labelers agree on.
import json { Json }
import ./geometry { Rect, average, hull }
import ./marks { Mark, alike }
import ./tiling { Grid }

pub type Reason =
  | count    // Someone saw two apples where someone else saw one.
  | missed   // Someone drew an apple where someone else drew nothing.
  | outline  // The boxes are too different.
  | cut_off  // The apple runs off a tile, and the next tile's labelers didn't both draw the rest.

pub Reason is Json

pub type Finding = agreed(Rect) | disputed(Reason)

// Two different labelers drew alike boxes in one tile.
pub fn are_paired(a: Mark, b: Mark) -> Bool {
  a.id.tile == b.id.tile and a.id.labeler != b.id.labeler and a.likeness(b) >= alike
}

pub fn judge(grid: Grid, marks: [Mark]) -> Finding {
  claim if result is :agreed(_) { marks.any(a => marks.any(b => are_paired(a, b))) }

  // Every box in the group fits the agreed one, and no report has two boxes in it.
  claim if result is :agreed(apple) {
    every mark in marks { mark.fits(grid, apple) }
  }

  claim if result is :agreed(_) {
    every i in 0..marks.size, j in 0..i { marks[i].report() != marks[j].report() }
  }

  for at, mark in marks {
    if marks[..at].any(earlier => earlier.report() == mark.report()) { return :disputed(:count) }
  }

  pieces = pieces_of(grid, marks)
  if pieces.is_empty() {
    return :disputed(
      if marks.any(mark => both_drew(marks, mark.id.tile)) { :outline } else { :missed }
    )
  }

  apple = hull(pieces.map(piece => piece.rect))
  for tile in grid.tiles_showing(apple) {
    if not both_drew(marks, tile) { return :disputed(:missed) }
    if not pieces.any(piece => piece.id.tile == tile) { return :disputed(:outline) }
  }

  if not hull(pieces.map(piece => grid.reach(piece.id.tile, piece.rect))).contains(apple) {
    return :disputed(:cut_off)
  }

  if not marks.all(mark => mark.fits(grid, apple)) { return :disputed(:outline) }
  if pieces.any(a => pieces.any(b => disagree(grid, a, b))) { return :disputed(:outline) }
  :agreed(apple)
}

// Two pieces can each fit the box around both, and still be of different apples. Tiles that meet
// only at a corner aren't compared, since they show too little of the same part of a round apple.
fn disagree(grid: Grid, a: Mark, b: Mark) -> Bool {
  grid.are_in_line(a.id.tile, b.id.tile)
    and a.rect.overlaps(b.rect)
    and a.likeness(b) < alike
    and not (a.is_cut() and a.rect.is_mostly_in(b.rect))
    and not (b.is_cut() and b.rect.is_mostly_in(a.rect))
}

// The average of each pair, which is as much of the apple as their tile shows.
fn pieces_of(grid: Grid, marks: [Mark]) -> List<Mark> {
  claim if not result.is_empty() { marks.any(a => marks.any(b => are_paired(a, b))) }

  var pieces = List<Mark>()
  for at, a in marks {
    if marks[..at].first_where(b => are_paired(a, b)) is some(b) {
      pieces.push(Mark(grid, a.id, average(a.rect, b.rect)))
    }
  }

  pieces
}

fn both_drew(marks: [Mark], tile: Int) -> Bool { marks.count(mark => mark.id.tile == tile) == 2 }
