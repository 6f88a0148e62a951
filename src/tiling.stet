// How a picture is cut into overlapping tiles. They're numbered from 0, a row at a time.
import ./geometry { Length, Rect }

pub const max_tiles = 256

pub type TileSize = Int where 64 <= it <= 16_384
pub type Overlap = Int where 16 <= it <= 8_192

// An overlap of at most half a tile means that a tile meets only the eight around it.
pub data Grid { width: Length, height: Length, tile_size: TileSize, overlap: Overlap }
  where 2 * overlap <= tile_size

// The distance from one tile's corner to the next's.
fn Grid.stride(self) -> Int { @tile_size - @overlap }

// The fewest tiles that reach the end of a side. The last is cut short at the picture's edge.
fn Grid.tiles_along(self, side: Length) -> Length {
  claim (result - 1) * @stride() < side <= (result - 1) * @stride() + @tile_size

  if side <= @tile_size { 1 } else { (side - @overlap).ceil_div(@stride()) }
}

pub fn Grid.columns(self) -> Length { @tiles_along(@width) }

pub fn Grid.rows(self) -> Length { @tiles_along(@height) }

pub fn Grid.tile_count(self) -> Size { @columns() * @rows() }

pub fn Grid.picture(self) -> Rect { Rect { left: 0, top: 0, right: @width, bottom: @height } }

pub fn Grid.tile(self, number: Int) -> Rect {
  require 0 <= number < @tile_count()
  claim @picture().contains(result)

  (left, top) = (number % @columns() * @stride(), number / @columns() * @stride())
  Rect { left, top, right: min(left + @tile_size, @width), bottom: min(top + @tile_size, @height) }
}

// Whether both grids have a tile of this number, with the same pixels.
pub fn Grid.shares_tile(self, other: Grid, number: Int) -> Bool {
  0 <= number < min(@tile_count(), other.tile_count()) and @tile(number) == other.tile(number)
}

// A box that ends within this many pixels of a tile's edge is taken to be cut off by it.
const edge_margin = 4

// The part of a tile in which a box isn't cut off. The picture's own edges cut nothing.
pub fn Grid.interior(self, number: Int) -> Rect {
  Rect { left, top, right, bottom } = @tile(number)
  Rect {
    left: if left == 0 { left } else { left + edge_margin },
    top: if top == 0 { top } else { top + edge_margin },
    right: if right == @width { right } else { right - edge_margin },
    bottom: if bottom == @height { bottom } else { bottom - edge_margin },
  }
}

// Where a box in this tile shows that its apple may end: about at its own sides, unless they're
// cut.
pub fn Grid.reach(self, number: Int, rect: Rect) -> Rect {
  interior = @interior(number)
  Rect {
    left: max(rect.left - edge_margin, interior.left),
    top: max(rect.top - edge_margin, interior.top),
    right: min(rect.right + edge_margin, interior.right),
    bottom: min(rect.bottom + edge_margin, interior.bottom),
  }
}

// Whether two tiles are in the same row or the same column.
pub fn Grid.are_in_line(self, a: Int, b: Int) -> Bool {
  a / @columns() == b / @columns() or a % @columns() == b % @columns()
}

// A rectangle with a margin around it, as far as the picture goes.
pub fn Grid.around(self, rect: Rect, margin: Size) -> Rect {
  Rect {
    left: max(rect.left - margin, 0),
    top: max(rect.top - margin, 0),
    right: min(rect.right + margin, @width),
    bottom: min(rect.bottom + margin, @height),
  }
}

// The tiles that show at least half of a rectangle. Their labelers are expected to draw it.
pub fn Grid.tiles_showing(self, rect: Rect) -> List<Int> {
  var found = List<Int>()
  for row in @nearby(rect.top, rect.bottom, @rows()) {
    for column in @nearby(rect.left, rect.right, @columns()) {
      number = row * @columns() + column
      if rect.is_mostly_in(@tile(number)) { found.push(number) }
    }
  }

  found
}

// The rows or columns that may reach the pixels from `start` up to `end`.
fn Grid.nearby(self, start: Int, end: Int, count: Int) -> List<Int> {
  first = max(start / @stride() - 1, 0)
  List.filled_by(min(end / @stride() + 1, count) - first, at => first + at)
}

// The number of a tile that has this pixel, which shows that there is one.
pub spec fn Grid.tile_at(self, x: Int, y: Int) -> Int {
  min(y / @stride(), @rows() - 1) * @columns() + min(x / @stride(), @columns() - 1)
}

pub proof fn every_pixel_is_in_a_tile(grid: Grid, x: Int, y: Int) {
  require grid.picture().has_pixel(x, y)
  claim 0 <= grid.tile_at(x, y) < grid.tile_count()
  claim grid.tile(grid.tile_at(x, y)).has_pixel(x, y)
}
