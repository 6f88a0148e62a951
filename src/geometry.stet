// Rectangles in whole pixels. Nothing here uses a float, so no answer depends on rounding.
import json { Json }

pub const max_side = 100_000

pub type Coordinate = Int where 0 <= it <= max_side
pub type Length = Int where 1 <= it <= max_side

// Pixels of the whole picture. `left` and `top` are in it, and `right` and `bottom` are just past
// it.
pub data Rect { left: Coordinate, top: Coordinate, right: Coordinate, bottom: Coordinate }
  where left < right and top < bottom

pub const everywhere = Rect { left: 0, top: 0, right: max_side, bottom: max_side }

// A rectangle as it's sent and received, measured from the top left corner of some region.
pub data Box { x: Coordinate, y: Coordinate, width: Length, height: Length }
pub Box is Json

pub spec fn Rect.has_pixel(self, x: Int, y: Int) -> Bool {
  @left <= x < @right and @top <= y < @bottom
}

pub spec fn Box.has_pixel(self, x: Int, y: Int) -> Bool {
  @x <= x < @x + @width and @y <= y < @y + @height
}

pub fn Rect.width(self) -> Length { @right - @left }

pub fn Rect.height(self) -> Length { @bottom - @top }

pub fn Rect.contains(self, other: Rect) -> Bool {
  @left <= other.left and other.right <= @right and @top <= other.top and other.bottom <= @bottom
}

pub fn Rect.area(self) -> Int { @width() * @height() }

pub fn Rect.shared_area(self, other: Rect) -> Int {
  claim 0 <= result <= @area() and result <= other.area()
  claim (result > 0) == @overlaps(other)

  width = min(@right, other.right) - max(@left, other.left)
  height = min(@bottom, other.bottom) - max(@top, other.top)
  if width > 0 and height > 0 { width * height } else { 0 }
}

pub fn Rect.overlaps(self, other: Rect) -> Bool {
  // Rectangles that only touch don't overlap. If they share any pixel, they share this one.
  spec x = max(@left, other.left)
  spec y = max(@top, other.top)
  claim result == (@has_pixel(x, y) and other.has_pixel(x, y))

  @left < other.right and other.left < @right and @top < other.bottom and other.top < @bottom
}

// Whether at least half of this rectangle is inside the other.
pub fn Rect.is_mostly_in(self, other: Rect) -> Bool { 2 * @shared_area(other) >= @area() }

// The rectangle that's halfway between two, rounded outward.
pub fn average(a: Rect, b: Rect) -> Rect {
  Rect {
    left: (a.left + b.left) / 2,
    top: (a.top + b.top) / 2,
    right: (a.right + b.right).ceil_div(2),
    bottom: (a.bottom + b.bottom).ceil_div(2),
  }
}

// The smallest rectangle around all of these.
pub fn hull(rects: [Rect]) -> Rect {
  require not rects.is_empty()

  var around = rects[0]
  for rect in rects {
    around = Rect {
      left: min(around.left, rect.left),
      top: min(around.top, rect.top),
      right: max(around.right, rect.right),
      bottom: max(around.bottom, rect.bottom),
    }
  }

  around
}

// Converts a box that was drawn in this region to the whole picture's pixels. Returns none if it
// sticks out of the region.
pub fn Rect.place(self, box: Box) -> Rect? {
  claim (result is not none)
    == (box.x + box.width <= @right - @left and box.y + box.height <= @bottom - @top)
  claim if result is some(placed) {
    every x: Int, y: Int { placed.has_pixel(@left + x, @top + y) == box.has_pixel(x, y) }
  }

  claim if result is some(placed) { @contains(placed) and @locate(placed) == box }

  if box.x + box.width > @width() or box.y + box.height > @height() { return none }
  (left, top) = (@left + box.x, @top + box.y)
  Rect { left, top, right: left + box.width, bottom: top + box.height }
}

// Places every box, or returns none if any sticks out.
pub fn Rect.place_all(self, boxes: [Box]) -> List<Rect>? {
  claim (result is not none) == boxes.all(box => @place(box) is not none)
  claim if result is some(rects) {
    rects.size == boxes.size and every at in 0..boxes.size { @place(boxes[at]) == some(rects[at]) }
  }

  var rects = List<Rect>()
  for box in boxes { rects.push(try @place(box)) }
  rects
}

// The reverse of `place`.
pub fn Rect.locate(self, inner: Rect) -> Box {
  require @contains(inner)
  claim every x: Int, y: Int {
    result.has_pixel(x, y) == inner.has_pixel(@left + x, @top + y)
  }

  Box { x: inner.left - @left, y: inner.top - @top, width: inner.width(), height: inner.height() }
}

// This rectangle, measured from the picture's corner.
pub fn Rect.to_box(self) -> Box {
  claim every x: Int, y: Int { result.has_pixel(x, y) == @has_pixel(x, y) }

  Box { x: @left, y: @top, width: @width(), height: @height() }
}

test "a box is placed exactly, and only if it's inside the region" {
  region = Rect { left: 448, top: 100, right: 900, bottom: 500 }
  expect region.place(Box { x: 2, y: 3, width: 450, height: 397 })
    == some(Rect { left: 450, top: 103, right: 900, bottom: 500 })
  expect region.place(Box { x: 2, y: 3, width: 451, height: 397 }) is none
  expect region.place(Box { x: 2, y: 3, width: 450, height: 398 }) is none
}

test "rectangles that only touch don't overlap" {
  middle = Rect { left: 10, top: 10, right: 20, bottom: 20 }
  (left, top) = (each(0, 1, 19, 20), each(0, 1, 19, 20))
  other = Rect { left, top, right: left + 10, bottom: top + 10 }
  expect middle.overlaps(other) == (left % 20 != 0 and top % 20 != 0)
}
