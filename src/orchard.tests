// Matching is tried on made-up orchards, where the real apples are known. They're round, hide each
// other and straddle the tiles, and the labelers' hands shake.
import random
import ./geometry { Box, Rect, hull }
import ./matching { Drawing, Pair }
import ./spots { Spot }
import ./tiling { Grid }

pub const grid = Grid { width: 1_850, height: 1_400, tile_size: 512, overlap: 64 }

pub data Apple { x: Int, y: Int, radius: Int }

// Apples from 30 pixels wide up to `widest`.
pub fn plant(edit rng: random.Rng, count: Int = 200, widest: Int = 140) -> List<Apple> {
  var apples = List<Apple>()
  while apples.size < count {
    radius = rng.between(15, widest / 2)
    new = Apple { x: rng.below(grid.width), y: rng.below(grid.height), radius }
    if apples.all(other => new.is_clear_of(other)) { apples.push(new) }
  }

  apples
}

// The centers are at least seven tenths as far apart as those of apples that just touch.
fn Apple.is_clear_of(self, other: Apple) -> Bool {
  100 * ((@x - other.x).pow(2) + (@y - other.y).pow(2)) >= 49 * (@radius + other.radius).pow(2)
}

// The tightest box around the part of the apple that's in a region.
pub fn Apple.seen_in(self, region: Rect) -> Rect? {
  (dx, dy) = (@x.clamp(region.left, region.right) - @x, @y.clamp(region.top, region.bottom) - @y)
  if dx * dx + dy * dy >= @radius * @radius { return none }
  (wide, tall) = ((@radius * @radius - dy * dy).isqrt(), (@radius * @radius - dx * dx).isqrt())
  clipped(@x - wide, @y - tall, @x + wide, @y + tall, region)
}

pub fn Apple.rect(self) -> Rect {
  @seen_in(grid.picture()) else panic("its center is in the picture")
}

// What a labeler who draws exactly would report for a tile's region.
pub fn boxes_in(region: Rect, apples: [Apple]) -> List<Box> {
  apples.filter_map(apple => region.locate(try apple.seen_in(region)))
}

fn clipped(left: Int, top: Int, right: Int, bottom: Int, region: Rect) -> Rect? {
  (x0, y0) = (max(left, region.left), max(top, region.top))
  (x1, y1) = (min(right, region.right), min(bottom, region.bottom))
  if x0 < x1 and y0 < y1 { Rect { left: x0, top: y0, right: x1, bottom: y1 } } else { none }
}

// Each side is off by up to 2 pixels, and half of the slices under 10 pixels thick are overlooked.
fn draw(edit rng: random.Rng, labeler: Str, apples: [Apple], tile: Rect) -> Drawing {
  var rects = List<Rect>()
  for apple in apples {
    seen = apple.seen_in(tile) else continue
    if min(seen.width(), seen.height()) < 10
        and 3 * seen.area() < apple.rect().area()
        and rng.chance(0.5) {
      continue
    }

    off = List.filled_by(4, _ => rng.between(-2, 2))
    rects.push(
      clipped(
        seen.left + off[0],
        seen.top + off[1],
        seen.right + off[2],
        seen.bottom + off[3],
        tile,
      ) else continue
    )
  }

  Drawing { labeler, rects }
}

fn matched(
  edit rng: random.Rng,
  ann_sees: [Apple],
  bo_sees: [Apple],
  cuts: Grid = grid,
) -> List<Spot> {
  tiles = List.filled_by(cuts.tile_count(), tile => {
    Pair(
      draw(edit rng, "ann", ann_sees, cuts.tile(tile)),
      draw(edit rng, "bo", bo_sees, cuts.tile(tile)),
    )
  })

  matching.match_picture(cuts, tiles)
}

fn is_close(a: Rect, b: Rect) -> Bool {
  [a.left - b.left, a.top - b.top, a.right - b.right, a.bottom - b.bottom].all(
    off => off.abs() <= 2
  )
}

// Each agreed box has to be a different one of these apples, and the others have to be disputed.
// Returns how many were agreed.
fn check_against(apples: [Apple], spots: [Spot], cuts: Grid = grid) -> Int {
  var agreed = Set<Int>()
  for found in spots.flat_map(spot => spot.apples()) {
    at = apples.find_where(apple => is_close(apple.rect(), found.rect))
      else panic("no apple is at {found.rect}")
    expect not agreed.has(at)
    agreed.add(at)
  }

  disputed = spots.filter(spot => spot.outcome is :disputed(_)).flat_map(spot => spot.marks)
  for at, apple in apples {
    expect agreed.has(at) or disputed.any(mark => mark.fits(cuts, apple.rect()))
  }

  agreed.size
}

test "careful labelers agree on nearly every apple, and on nothing else" {
  var rng = random.new(1), agreed = 0
  for _ in 0..100 {
    apples = plant(edit rng)
    agreed += check_against(apples, matched(edit rng, apples, apples))
  }

  expect agreed >= 19_800  // of 20,000
}

test "an apple that only one labeler sees is never agreed, and never lost" {
  var rng = random.new(2), agreed = 0
  for _ in 0..100 {
    apples = plant(edit rng)
    spots = matched(edit rng, apples[10..], apples[..190])
    _ = check_against(apples, spots)
    agreed += check_against(apples[10..190], spots)
  }

  expect agreed >= 17_460  // of the 18,000 that both see
}

// Apples that are several times as wide as the overlap cross it side by side, so that both tiles
// show a piece of each. README.md says what can go wrong with still wider ones.
test "the agreed boxes are real apples, for apples up to ten times as wide as the overlap" {
  // `usual` is how many are agreed if no slice is doubted. Doubt may cost one more in a hundred.
  (overlap, count, widest, usual) = each(
    (16, 150, 160, 148_083),
    (32, 50, 320, 48_834),
    (64, 40, 400, 39_006),
    (64, 16, 640, 15_081),
    (128, 16, 640, 14_986),
  )

  cuts = Grid { ..grid, overlap }
  var rng = random.new(3), agreed = 0
  for _ in 0..1_000 {
    apples = plant(edit rng, count, widest)
    agreed += check_against(apples, matched(edit rng, apples, apples, cuts), cuts)
  }

  expect agreed >= usual - 10 * count
}

// Two tiles, side by side or one above the other.
fn grid_of_two(overlap: Int, is_upright: Bool) -> Grid {
  (width, height) = if is_upright { (512, 1_024 - overlap) } else { (1_024 - overlap, 512) }
  Grid { width, height, tile_size: 512, overlap }
}

test "two round apples that meet in an overlap are agreed as they are, or disputed" {
  (overlap, is_upright) = (each(32, 64, 128), each(false, true))
  cuts = grid_of_two(overlap, is_upright)
  var rng = random.new(4)
  for _ in 0..3_000 {
    // Each ends within a few pixels of the overlap's far side.
    radii = List.filled_by(2, _ => rng.between(overlap, min(5 * overlap, 250)))
    along = [512 + rng.between(-10, 10) - radii[0], 512 - overlap + rng.between(-10, 10) + radii[1]]
    apples = List.filled_by(2, at => {
      across = rng.between(216, 296).clamp(radii[at], 512 - radii[at])  // inside the picture
      (x, y) = if is_upright { (across, along[at]) } else { (along[at], across) }
      Apple { x, y, radius: radii[at] }
    })

    _ = check_against(apples, matched(edit rng, apples, apples, cuts), cuts)
  }
}

// What two tiles side by side show of an apple from `left` to `right`. Other apples may hide any
// part of the slice that's in the far tile, as long as a fifth of the apple's height shows.
fn partly_hidden(edit rng: random.Rng, cuts: Grid, left: Int, right: Int) -> List<Rect> {
  height = rng.between(100, 350)
  (top, shown) = (rng.below(512 - height), rng.between(height / 5, height))
  from = top + rng.between(0, height - shown)
  apple = Rect { left, top, right, bottom: top + height }
  List.filled_by(2, number => {
    tile = cuts.tile(number)
    (y0, y1) = if apple.is_mostly_in(tile) { (top, top + height) } else { (from, from + shown) }
    clipped(left, y0, right, y1, tile) else panic("the apple reaches both tiles")
  })
}

test "two partly hidden apples that cross an overlap are agreed as they are, or disputed" {
  (overlap, is_upright) = (each(32, 64, 128), each(false, true))
  cuts = grid_of_two(overlap, false)
  var rng = random.new(5), agreed = 0
  for _ in 0..3_000 {
    (end, start) = (512 + rng.between(-8, 40), 512 - overlap - rng.between(-8, 40))
    seen = [
      partly_hidden(edit rng, cuts, end - rng.between(2 * overlap + 90, 450), end),
      partly_hidden(edit rng, cuts, start, start + rng.between(2 * overlap + 90, 450)),
    ].map(parts => parts.map(part => if is_upright { flipped(part) } else { part }))

    tiles = List.filled_by(2, tile => {
      rects = seen.map(parts => parts[tile])
      Pair(Drawing { labeler: "ann", rects }, Drawing { labeler: "bo", rects })
    })

    spots = matching.match_picture(grid_of_two(overlap, is_upright), tiles)
    for found in spots.flat_map(spot => spot.apples()) {
      expect seen.map(parts => hull(parts)).has(found.rect)
      agreed += 1
    }
  }

  expect agreed >= 1_500  // of 6,000, since disputing them all would be too easy
}

fn flipped(rect: Rect) -> Rect {
  Rect { left: rect.top, top: rect.left, right: rect.bottom, bottom: rect.right }
}
