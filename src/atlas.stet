// Finds the rectangles near another without a look at them all, since a picture may have 100,000.
import ./geometry { Rect }
import ./tiling { TileSize }

type Square = (Int, Int)  // a row and a column
type Squares = Map<Square, List<Size>>

// The picture is divided into squares, each of which lists the extents that reach into it.
pub type Atlas { side: TileSize, pub readonly extents: List<Rect>, squares: Squares }
  claim every number, extent in @extents, square: Square {
    if is_under(square, extent, @side) { is_listed(@squares, square, number) }
  }

spec fn is_listed(squares: Squares, square: Square, number: Size) -> Bool {
  squares.get(square) is some(listed) and listed.has(number)
}

pub fn Atlas.new(side: TileSize, take extents: List<Rect>) -> Atlas {
  claim result.extents == old extents

  var squares = Map<Square, List<Size>>()
  for number, extent in extents { list_in(edit squares, squares_under(extent, side), number) }

  Atlas { side, extents, squares }
}

fn list_in(edit squares: Squares, wanted: [Square], number: Size) {
  claim every square in wanted { is_listed(squares, square, number) }
  claim every square: Square, other: Size {
    if is_listed(old squares, square, other) { is_listed(squares, square, other) }
  }

  for square in wanted { squares.get_or_insert(square, []).push(number) }
}

// The positions of the extents that overlap this rectangle, in order.
pub fn Atlas.overlapping(self, rect: Rect) -> List<Size> {
  claim every number, extent in @extents {
    if extent.overlaps(rect) { result.has(number) }
  }

  var found = List<Size>()
  squares = squares_under(rect, @side)
  for at, square in squares {
    invariant every done in squares[..at], number in 0..@extents.size {
      if is_listed(@squares, done, number) and @extents[number].overlaps(rect) { found.has(number) }
    }

    listed = @squares.get(square) else continue
    found.append(listed.filter(number => @extents[number].overlaps(rect)))
  }

  // Two rectangles that overlap both reach into the square where their common part starts.
  prove every number, extent in @extents {
    if extent.overlaps(rect) { found.has(number) }
  } by {
    spec corner = (max(extent.top, rect.top) / @side, max(extent.left, rect.left) / @side)
    prove is_under(corner, extent, @side) and is_under(corner, rect, @side)
  }

  found.sort()
  found.dedup()
  found
}

spec fn is_under(square: Square, rect: Rect, side: TileSize) -> Bool {
  rect.top / side <= square.0 < rect.bottom.ceil_div(side)
    and rect.left / side <= square.1 < rect.right.ceil_div(side)
}

fn squares_under(rect: Rect, side: TileSize) -> List<Square> {
  claim every square: Square {
    if is_under(square, rect, side) { result.has(square) }
  }

  var squares = List<Square>()
  for row in rect.top / side..rect.bottom.ceil_div(side) {
    for column in rect.left / side..rect.right.ceil_div(side) {
      invariant every square: Square {
        if is_under(square, rect, side) and square < (row, column) { squares.has(square) }
      }

      squares.push((row, column))
    }
  }

  squares
}
