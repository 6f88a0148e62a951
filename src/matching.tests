import random
import ./geometry { Box }
import ./helpers { two_tiles }

// Four tiles, with so few places for a box that many boxes tie, overlap and touch an edge.
const small = Grid { width: 112, height: 112, tile_size: 64, overlap: 16 }

type Step = Int where 0 <= it <= 7
data Sketch { tile: Step, by_first: Bool, x: Step, y: Step, width: Step, height: Step }

fn rects_in(tile: Int, sketches: [Sketch]) -> List<Rect> {
  sketches.filter(sketch => sketch.tile % 4 == tile).map(sketch => {
    (x, y) = (8 * sketch.x, 8 * sketch.y)
    box = Box {
      x,
      y,
      width: min(8 * sketch.width + 8, 64 - x),
      height: min(8 * sketch.height + 8, 64 - y),
    }

    small.tile(tile).place(box) else panic("the box was cut to fit")
  })
}

// What was found in each spot, without the names or the order.
fn findings(first: Str, second: Str, sketches: [Sketch]) -> List<Text> {
  tiles = List.filled_by(
    4,
    tile => Pair(
      Drawing { labeler: first, rects: rects_in(tile, sketches.filter(sketch => sketch.by_first)) },
      Drawing {
        labeler: second,
        rects: rects_in(tile, sketches.filter(sketch => not sketch.by_first)),
      },
    ),
  )

  match_picture(small, tiles)
    .map(spot => "{spot.outcome} {spot.marks.map(mark => "{mark.id.tile} {mark.rect}").sorted()}")
    .sorted()
}

test "neither the labelers' names nor the order of their boxes changes the result" (
  sketches: List<Sketch>,
  seed: u64,
) {
  var shuffled = copy sketches, rng = random.new(seed)
  rng.shuffle(edit shuffled)
  expect findings("ann", "bo", sketches) == findings("bo", "ann", shuffled)
}

// The apples that are agreed if both labelers of each tile draw these boxes.
fn agreed(left: [Rect], right: [Rect]) -> List<Rect> {
  tiles = [left, right].map(rects => {
    Pair(Drawing { labeler: "ann", rects }, Drawing { labeler: "bo", rects })
  })

  match_picture(two_tiles, tiles).flat_map(spot => spot.apples()).map(apple => apple.rect)
}

test "two round apples that both cross the overlap aren't joined crosswise" {
  // One is from 285 to 515, and the other from 445 to 675. Each tile shows a slice of the far one.
  left = [
    Rect { left: 285, top: 135, right: 512, bottom: 365 },
    Rect { left: 445, top: 146, right: 512, bottom: 354 },
  ]

  right = [
    Rect { left: 448, top: 146, right: 515, bottom: 354 },
    Rect { left: 448, top: 135, right: 675, bottom: 365 },
  ]

  expect agreed(left, right) == []
}
