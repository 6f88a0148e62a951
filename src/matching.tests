import random
import ./geometry { Box }
import ./helpers { span, two_tiles }

// Four tiles, with so few places for a box that many boxes tie, overlap and touch an edge.
const small = Grid { width: 112, height: 112, tile_size: 64, overlap: 16 }

type Step = Int where 0 <= it <= 7
data Sketch { tile: Step, by_first: Bool, x: Step, y: Step, width: Step, height: Step }

fn rects_in(tile: Int, sketches: [Sketch]) -> List<Rect> {
  sketches.filter(sketch => sketch.tile % 4 == tile).map(sketch => {
    (x, y) = (8 * sketch.x, 8 * sketch.y)
    box = Box {
      x,
      y,
      width: min(8 * sketch.width + 8, 64 - x),
      height: min(8 * sketch.height + 8, 64 - y),
    }

    small.tile(tile).place(box) else panic("the box was cut to fit")
  })
}

fn spots_from(first: Str, second: Str, sketches: [Sketch]) -> List<Spot> {
  tiles = List.filled_by(
    4,
    tile => Pair(
      Drawing { labeler: first, rects: rects_in(tile, sketches.filter(sketch => sketch.by_first)) },
      Drawing {
        labeler: second,
        rects: rects_in(tile, sketches.filter(sketch => not sketch.by_first)),
      },
    ),
  )

  match_picture(small, tiles)
}

// What was found in each spot, without the names or the order.
fn findings(first: Str, second: Str, sketches: [Sketch]) -> List<Text> {
  spots_from(first, second, sketches)
    .map(spot => "{spot.outcome} {spot.marks.map(mark => "{mark.id.tile} {mark.rect}").sorted()}")
    .sorted()
}

test "neither the labelers' names nor the order of their boxes changes the result" (
  sketches: List<Sketch>,
  seed: u64,
) {
  var shuffled = copy sketches, rng = random.new(seed)
  rng.shuffle(edit shuffled)
  expect findings("ann", "bo", sketches) == findings("bo", "ann", shuffled)
}

// The apples that are agreed if both labelers of each tile draw these boxes.
fn agreed(left: [Rect], right: [Rect]) -> List<Rect> {
  tiles = [left, right].map(rects => {
    Pair(Drawing { labeler: "ann", rects }, Drawing { labeler: "bo", rects })
  })

  match_picture(two_tiles, tiles).flat_map(spot => spot.apples()).map(apple => apple.rect)
}

test "two round apples that both cross the overlap aren't joined crosswise" {
  // One is from 285 to 515, and the other from 445 to 675. Each tile shows a slice of the far one.
  left = [
    Rect { left: 285, top: 135, right: 512, bottom: 365 },
    Rect { left: 445, top: 146, right: 512, bottom: 354 },
  ]

  right = [
    Rect { left: 448, top: 146, right: 515, bottom: 354 },
    Rect { left: 448, top: 135, right: 675, bottom: 365 },
  ]

  expect agreed(left, right) == []
}

// What a tile shows of each apple, leaving out every slice that may be left out.
fn without_slices(apples: [Rect], tile: Int) -> List<Rect> {
  region = two_tiles.tile(tile)
  apples
    .filter(apple => apple.is_mostly_in(region))
    .map(apple => span(max(apple.left, region.left), min(apple.right, region.right)))
}

// If both apples ran off their tiles, the boxes would be just those of one long apple.
test "if slices are left out, two apples aren't joined as long as one is seen to end" {
  for end in 440..=560 by 4 {
    for start in 400..=520 by 4 {
      if end > 508 and start < 452 { continue }
      for width in [130, 160, 220, 300] {
        apples = [span(end - width, end), span(start, start + width)]
        for found in agreed(without_slices(apples, 0), without_slices(apples, 1)) {
          expect apples.has(found)
        }
      }
    }
  }
}

test "an agreed box ends within 4 pixels of where somebody saw an apple end" (seed: u64) {
  var rng = random.new(seed)
  for _ in 0..50 {
    left = span(rng.between(380, 470), min(rng.between(471, 530), 512))
    right = span(max(rng.between(430, 489), 448), rng.between(490, 580))
    starts: List<Int> = if right.left >= 452 { [left.left, right.left] } else { [left.left] }
    ends: List<Int> = if left.right <= 508 { [left.right, right.right] } else { [right.right] }
    for found in agreed([left], [right]) {
      expect starts.any(start => (start - found.left).abs() <= 4)
      expect ends.any(end => (end - found.right).abs() <= 4)
    }
  }
}

// A reviewer is sent a spot's number, its boxes and its neighbors in the order that they have here.
test "the order of the spots and of their boxes doesn't depend on who drew what" (
  sketches: List<Sketch>,
) {
  expect in_order(spots_from("ann", "bo", sketches)) == in_order(spots_from("bo", "ann", sketches))
}

fn in_order(spots: [Spot]) -> List<List<(Int, Rect)>> {
  spots.map(spot => spot.marks.map(mark => (mark.id.tile, mark.rect)))
}

fn at(left: Int, right: Int, top: Int, bottom: Int) -> Rect { Rect { left, top, right, bottom } }

// If a change ends one of these, take it off that list.
test "README.md's wrong boxes are still agreed" {
  // Two apples are joined crosswise, if their slices are very short or they're narrow.
  for (start, end, height) in [(261, 741, 30), (400, 560, 130)] {
    left = [at(start, 512, 100, 450), at(443, 512, 300, 300 + height)]
    right = [at(448, 515, 300, 300 + height), at(448, end, 100, 450)]
    expect agreed(left, right) == [at(start, end, 100, 450), at(443, 515, 300, 300 + height)]
  }

  // The first apple ends at 457, and takes the slice of the second, which ends at 465.
  left = [at(291, 457, 160, 320), at(0, 465, 88, 500)]
  expect agreed(left, [at(448, 465, 178, 200)]).has(at(291, 465, 160, 320))

  // One apple shows on both sides of the overlap, or is drawn short of the edges, or is drawn
  // twice.
  for parts in [[span(240, 445), span(513, 524)], [span(50, 508), span(452, 900)]] {
    expect agreed(parts[..1], parts[1..]) == parts
  }

  expect agreed([span(100, 150), span(101, 151)], []).size == 2

  // Two apples whose slices are left out are one.
  expect agreed([span(300, 512)], [span(448, 700)]) == [span(300, 700)]

  // Ann draws an apple up to the edge, Bo stops short, and nobody draws the rest.
  ann = Drawing { labeler: "ann", rects: [span(300, 512)] }
  bo = Drawing { labeler: "bo", rects: [span(300, 504)] }
  tiles = [Pair(ann, bo), Pair(Drawing { ..ann, rects: [] }, Drawing { ..bo, rects: [] })]
  expect match_picture(two_tiles, tiles).map(spot => spot.outcome) == [:agreed(span(300, 508))]
}
