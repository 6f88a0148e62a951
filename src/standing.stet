// Gives a picture's earlier verdicts again, in the spots that a rejection left as they were.
import ./geometry { Rect, hull }
import ./marks { MarkId, are_alike }
import ./matching { Matching, is_as_drawn, was_drawn }
import ./neighbors { Neighbors }
import ./spots { Spot, Verdict }
import ./tiling { Grid, TileSize }

// A verdict, and the drawn boxes that it was about.
pub data Ruling { boxes: List<MarkId>, reviewer: Text, rects: List<Rect> }

pub fn Ruling.new(spot: Spot, verdict: Verdict) -> Ruling {
  Ruling { boxes: boxes_of(spot), reviewer: verdict.reviewer, rects: verdict.rects }
}

pub fn ruling_of(spot: Spot) -> Ruling? {
  if spot.outcome is :reviewed(verdict) { Ruling(spot, verdict) } else { none }
}

fn boxes_of(spot: Spot) -> List<MarkId> { spot.marks.map(mark => mark.id).sorted() }

// What matching found, and the same spots once the earlier rulings that stand have settled theirs.
pub type Settled {
  pub readonly found: Matching,
  pub readonly earlier: List<Ruling>,
  pub readonly spots: List<Spot>,
}
  claim @spots.size == @found.spots.size
  claim every id: MarkId {
    @spots.sum(spot => spot.marks.count(mark => mark.id == id))
      == if was_drawn(@found.tiles, id) { 1 } else { 0 }
  }
  claim every spot in @spots, mark in spot.marks { is_as_drawn(@found.tiles, mark) }
  claim every number, spot in @spots { is_kept_or_ruled(@found.spots[number], spot, @earlier) }
  claim every number, spot in @spots {
    spot == @found.spots[number] or is_clear_of_gone_apples(spot, @found.spots, @earlier)
  }

// A spot is as it was found, or else is a dispute that has an earlier verdict on the same boxes.
pub spec fn is_kept_or_ruled(found: Spot, spot: Spot, earlier: [Ruling]) -> Bool {
  spot.marks == found.marks
    and (spot == found
      or (found.outcome is :disputed(_)
        and spot.outcome is :reviewed(verdict)
        and any ruling in earlier {
          ruling.boxes == boxes_of(found)
            and ruling.reviewer == verdict.reviewer
            and ruling.rects == verdict.rects
        }))
}

// Whether this is an apple of an earlier verdict whose spot is no more, and the labelers agree on
// no box that shares half of its union with it.
spec fn is_gone(apple: Rect, found: [Spot], earlier: [Ruling]) -> Bool {
  (any ruling in earlier {
    ruling.rects.has(apple) and every spot in found { boxes_of(spot) != ruling.boxes }
  })
    and every spot in found {
      if spot.outcome is :agreed(box) { not share_half(box, apple) }
    }
}

spec fn share_half(a: Rect, b: Rect) -> Bool {
  2 * a.shared_area(b) >= a.area() + b.area() - a.shared_area(b)
}

pub spec fn is_clear_of_gone_apples(spot: Spot, found: [Spot], earlier: [Ruling]) -> Bool {
  every apple: Rect {
    if is_gone(apple, found, earlier) {
      every mark in spot.marks { not mark.rect.overlaps(apple) }
    }
  }
}

pub fn Settled.new(take found: Matching, take earlier: List<Ruling>) -> Settled {
  claim identical(result.found, old found) and result.earlier == old earlier

  spots = settle_again(found.grid, found.spots, earlier, tile => {
    [found.tiles[tile].first.labeler, found.tiles[tile].second.labeler]
  })

  Settled { found, earlier, spots }
}

// Each ruling is checked and graded as a verdict would be, in the order of the spots. `labelers`
// has each tile's.
pub fn settle_again(
  grid: Grid,
  found: [Spot],
  earlier: [Ruling],
  labelers: fn(Int) -> List<Text>,
) -> List<Spot> {
  claim result.size == found.size
  claim every id: MarkId {
    result.sum(spot => spot.marks.count(mark => mark.id == id))
      == found.sum(spot => spot.marks.count(mark => mark.id == id))
  }

  claim every number, spot in result { is_kept_or_ruled(found[number], spot, earlier) }
  claim every number, spot in result {
    spot == found[number] or is_clear_of_gone_apples(spot, found, earlier)
  }

  var spots = copy found
  if earlier.is_empty() { return spots }
  rulings = rulings_for(found, earlier)
  atlas = Atlas(grid.tile_size, List.filled_by(found.size, number => {
    extent_of(found[number], rulings[number].map(at => earlier[at].rects) else [])
  }))

  gone = Atlas(grid.tile_size, gone_apples(grid, found, earlier))
  for number, spot in found {
    ruling = earlier[rulings[number] else continue]
    if spot.outcome is not :disputed(_) { continue }

    // The reviewer may have left that apple out here only because they had drawn it elsewhere.
    if spot.marks.any(mark => not gone.overlapping(mark.rect).is_empty()) { continue }

    // A correction may have made the picture smaller.
    if not ruling.rects.all(rect => grid.picture().contains(rect)) { continue }
    var others = Neighbors { region: atlas.extents[number] }
    for other in atlas.overlapping(others.region) {
      if other != number { others.add(spots[other]) }
    }

    if others.find_agreed(ruling.rects) is not none { continue }
    grades = others.grade(grid, spot, ruling.rects, labelers)
    spots[number].review(grid, ruling.reviewer, ruling.rects, grades)
  }

  spots
}

fn gone_apples(grid: Grid, found: [Spot], earlier: [Ruling]) -> List<Rect> {
  claim every apple: Rect {
    if is_gone(apple, found, earlier) { result.has(apple) }
  }

  remaining = Set.of(found.map(spot => boxes_of(spot)))
  agreed = Atlas(grid.tile_size, agreed_boxes(found))
  earlier
    .filter(ruling => not remaining.has(ruling.boxes))
    .flat_map(ruling => ruling.rects)
    .filter(apple => not agreed.has_alike(apple))
}

fn agreed_boxes(spots: [Spot]) -> List<Rect> {
  claim every box in result {
    any spot in spots { spot.outcome == :agreed(box) }
  }

  spots.filter_map(spot => if spot.outcome is :agreed(box) { some(box) } else { none })
}

// For each spot, the position of the ruling about just its boxes, if there is one.
fn rulings_for(spots: [Spot], rulings: [Ruling]) -> List<Size?> {
  claim result.size == spots.size
  claim every number, position in result {
    if position is some(at) {
      at < rulings.size and rulings[at].boxes == boxes_of(spots[number])
    }
  }

  var positions = Map<List<MarkId>, Size>()
  for at, ruling in rulings { positions[ruling.boxes] = at }
  spots.map(spot => positions.get(boxes_of(spot)))
}

// The smallest rectangle around a spot and the apples that it may get. An agreed box lies among its
// marks.
fn extent_of(spot: Spot, apples: [Rect]) -> Rect { hull(apples + [spot.extent()]) }

type Square = (Int, Int)  // a row and a column
type Squares = Map<Square, List<Size>>

// Finds the rectangles near another without a look at them all, since 100,000 verdicts may stand.
// The picture is divided into squares, each of which lists the extents that reach into it.
type Atlas { side: TileSize, extents: List<Rect>, squares: Squares }
  claim every number, extent in @extents, square: Square {
    if is_under(square, extent, @side) { is_listed(@squares, square, number) }
  }

spec fn is_listed(squares: Squares, square: Square, number: Size) -> Bool {
  squares.get(square) is some(listed) and listed.has(number)
}

fn Atlas.new(side: TileSize, take extents: List<Rect>) -> Atlas {
  claim result.extents == old extents

  var squares = Map<Square, List<Size>>()
  for number, extent in extents {
    invariant every done in 0..number, square: Square {
      if is_under(square, extents[done], side) { is_listed(squares, square, done) }
    }

    list_in(edit squares, squares_under(extent, side), number)
  }

  Atlas { side, extents, squares }
}

fn list_in(edit squares: Squares, wanted: [Square], number: Size) {
  claim every square in wanted { is_listed(squares, square, number) }
  claim every square: Square, other: Size {
    if is_listed(old squares, square, other) { is_listed(squares, square, other) }
  }

  for square in wanted { squares.get_or_insert(square, []).push(number) }
}

// The positions of the extents that overlap this rectangle, in order.
fn Atlas.overlapping(self, rect: Rect) -> List<Size> {
  claim every number, extent in @extents {
    if extent.overlaps(rect) { result.has(number) }
  }

  var found = List<Size>()
  squares = squares_under(rect, @side)
  for at, square in squares {
    invariant every done in squares[..at], number in 0..@extents.size {
      if is_listed(@squares, done, number) and @extents[number].overlaps(rect) { found.has(number) }
    }

    listed = @squares.get(square) else continue
    found.append(listed.filter(number => @extents[number].overlaps(rect)))
  }

  // Two rectangles that overlap both reach into the square where their common part starts.
  prove every number, extent in @extents {
    if extent.overlaps(rect) { found.has(number) }
  } by {
    spec corner = (max(extent.top, rect.top) / @side, max(extent.left, rect.left) / @side)
    prove is_under(corner, extent, @side) and is_under(corner, rect, @side)
  }

  found.sort()
  found.dedup()
  found
}

fn Atlas.has_alike(self, rect: Rect) -> Bool {
  claim if result {
    any extent in @extents { share_half(extent, rect) }
  }

  @overlapping(rect).any(number => are_alike(@extents[number], rect))
}

spec fn is_under(square: Square, rect: Rect, side: TileSize) -> Bool {
  rect.top / side <= square.0 < rect.bottom.ceil_div(side)
    and rect.left / side <= square.1 < rect.right.ceil_div(side)
}

fn squares_under(rect: Rect, side: TileSize) -> List<Square> {
  claim every square: Square {
    if is_under(square, rect, side) { result.has(square) }
  }

  var squares = List<Square>()
  for row in rect.top / side..rect.bottom.ceil_div(side) {
    invariant every square: Square {
      if is_under(square, rect, side) and square.0 < row { squares.has(square) }
    }

    for column in rect.left / side..rect.right.ceil_div(side) {
      invariant every square: Square {
        if is_under(square, rect, side) and square < (row, column) { squares.has(square) }
      }

      squares.push((row, column))
    }
  }

  squares
}
