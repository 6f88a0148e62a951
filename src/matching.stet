// Turns all of a picture's reports into spots.
import ./geometry { Rect }
import ./grouping
import ./marks { Mark, MarkId }
import ./spots { Spot }
import ./tiling { Grid }

pub data Drawing { labeler: Text, rects: List<Rect> }

// A tile's two drawings, in the order of their labelers' ids. So matching can't tell which came
// first.
pub type Pair { pub readonly first: Drawing, pub readonly second: Drawing }
  claim @first.labeler < @second.labeler

pub fn Pair.new(take a: Drawing, take b: Drawing) -> Pair {
  require a.labeler != b.labeler

  if a.labeler < b.labeler { Pair { first: a, second: b } } else { Pair { first: b, second: a } }
}

pub proof fn who_reports_first_is_forgotten(a: Drawing, b: Drawing) {
  require a.labeler != b.labeler
  claim identical(Pair(a, b), Pair(b, a))
}

spec fn Drawing.has_box(self, id: MarkId) -> Bool {
  id.labeler == @labeler and 0 <= id.number < @rects.size
}

// Whether a report has a box with this id.
pub spec fn was_drawn(tiles: [Pair], id: MarkId) -> Bool {
  0 <= id.tile < tiles.size
    and (tiles[id.tile].first.has_box(id) or tiles[id.tile].second.has_box(id))
}

// Whether the mark is one of the reports' boxes, on the very same pixels.
pub spec fn is_as_drawn(tiles: [Pair], mark: Mark) -> Bool {
  0 <= mark.id.tile < tiles.size
    and (tiles[mark.id.tile].first.has_mark(mark) or tiles[mark.id.tile].second.has_mark(mark))
}

spec fn Drawing.has_mark(self, mark: Mark) -> Bool {
  @has_box(mark.id) and @rects[mark.id.number] == mark.rect
}

// Spots, together with the reports that they were found in. Only `Matching.new` can make one, so
// what's proved of matching is still known in the change that saves it.
pub type Matching {
  pub readonly grid: Grid,
  pub readonly tiles: List<Pair>,
  pub readonly spots: List<Spot>,
}
  claim every id: MarkId {
    @spots.sum(spot => spot.marks.count(mark => mark.id == id))
      == if was_drawn(@tiles, id) { 1 } else { 0 }
  }
  claim every spot in @spots, mark in spot.marks { is_as_drawn(@tiles, mark) }
  claim every spot in @spots { spot.outcome is not :reviewed(_) }
  claim @spots == match_picture(@grid, @tiles)

pub fn Matching.new(grid: Grid, take tiles: List<Pair>) -> Matching {
  claim result.grid == grid and result.tiles == old tiles

  spots = match_picture(grid, tiles)
  Matching { grid, tiles, spots }
}

pub fn match_picture(grid: Grid, tiles: [Pair]) -> List<Spot> uses nothing {
  require tiles.size == grid.tile_count()

  // Each drawn box is in exactly one spot, and nothing else is in any.
  claim every id: MarkId {
    result.sum(spot => spot.marks.count(mark => mark.id == id))
      == if was_drawn(tiles, id) { 1 } else { 0 }
  }

  claim every spot in result, mark in spot.marks { is_as_drawn(tiles, mark) }
  claim every spot in result { spot.outcome is not :reviewed(_) }

  groups = grouping.group(grid, all_marks(grid, tiles))
  var found = List<Spot>()
  for at, marks in groups {
    invariant every id: MarkId {
      found.sum(spot => spot.marks.count(mark => mark.id == id))
        == groups[..at].sum(group => group.count(mark => mark.id == id))
    }

    found.push(Spot(grid, marks))
  }

  found
}

fn all_marks(grid: Grid, tiles: [Pair]) -> List<Mark> {
  claim every id: MarkId {
    result.count(mark => mark.id == id) == if was_drawn(tiles, id) { 1 } else { 0 }
  }

  claim every mark in result { is_as_drawn(tiles, mark) }

  var marks = List<Mark>()
  for tile, pair in tiles {
    // Reviewers see this order, so it goes by what was drawn, and not by who drew it.
    is_swapped = pair.second.sides() < pair.first.sides()
    marks.append((if is_swapped { pair.second } else { pair.first }).marks(grid, tile))
    marks.append((if is_swapped { pair.first } else { pair.second }).marks(grid, tile))
  }

  marks
}

fn Drawing.sides(self) -> List<(Int, Int, Int, Int)> {
  @rects.map(rect => (rect.left, rect.top, rect.right, rect.bottom))
}

fn Drawing.marks(self, grid: Grid, tile: Int) -> List<Mark> {
  claim every id: MarkId {
    result.count(mark => mark.id == id) == if id.tile == tile and @has_box(id) { 1 } else { 0 }
  }

  claim every mark in result { mark.id.tile == tile and @has_mark(mark) }

  var marks = List<Mark>()
  for number, rect in @rects {
    marks.push(Mark(grid, MarkId { tile, labeler: @labeler, number }, rect))
  }

  marks
}
