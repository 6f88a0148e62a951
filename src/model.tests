// Matching is compared with a slow, plain version of the rules in NOTES.md. It has its own
// geometry, and has to stay apart from the real code, or one slip would change both.
import random
import ./geometry { Rect }
import ./matching { Drawing, Pair }
import ./tiling { Grid }

// Four tiles, which start at 0 and 48 on each axis.
const grid = Grid { width: 112, height: 112, tile_size: 64, overlap: 16 }

// Left, top, right and bottom. Sides 0 and 2 are on one axis, and 1 and 3 on the other.
type Sides = [Int; 4]

fn tile_sides(tile: Int) -> Sides {
  (x, y) = (tile % 2 * 48, tile / 2 * 48)
  [x, y, x + 64, y + 64]
}

fn area(a: Sides) -> Int { max(a[2] - a[0], 0) * max(a[3] - a[1], 0) }

fn common(a: Sides, b: Sides) -> Sides {
  [max(a[0], b[0]), max(a[1], b[1]), min(a[2], b[2]), min(a[3], b[3])]
}

fn around(a: Sides, b: Sides) -> Sides {
  [min(a[0], b[0]), min(a[1], b[1]), max(a[2], b[2]), max(a[3], b[3])]
}

fn is_half_in(a: Sides, b: Sides) -> Bool { 2 * area(common(a, b)) >= area(a) }

data Drawn { tile: Int, labeler: Text, sides: Sides }

// Whether this side is under 4 pixels from the tile's edge, and that isn't the picture's.
fn is_cut(tile: Int, sides: Sides, side: Int) -> Bool {
  edge = tile_sides(tile)[side]
  edge != 0
    and edge != 112
    and if side < 2 { sides[side] - edge < 4 } else { edge - sides[side] < 4 }
}

// As much of `other` as lies on this box's side of its cuts.
fn Drawn.part_of(self, other: Sides) -> Sides {
  var limit: Sides = [0, 0, 112, 112]
  for side in 0..4 {
    if is_cut(@tile, @sides, side) { limit[side] = @sides[side] }
  }

  common(limit, other)
}

fn thousandths(a: Sides, b: Sides) -> Int {
  shared = area(common(a, b))
  if shared == 0 { 0 } else { 1_000 * shared / (area(a) + area(b) - shared) }
}

fn likeness(a: Drawn, b: Drawn) -> Int { thousandths(b.part_of(a.sides), a.part_of(b.sides)) }

fn Drawn.is_piece(self) -> Bool { [0, 1, 2, 3].any(side => is_cut(@tile, @sides, side)) }

fn Drawn.fits(self, apple: Sides) -> Bool {
  is_mostly_cut_off = @is_piece() and not is_half_in(apple, tile_sides(@tile))
  thousandths(@sides, @part_of(apple)) >= 500 or (is_mostly_cut_off and is_half_in(@sides, apple))
}

fn Drawn.is_piece_in(self, other: Drawn) -> Bool { @is_piece() and is_half_in(@sides, other.sides) }

fn is_same_report(a: Drawn, b: Drawn) -> Bool { a.tile == b.tile and a.labeler == b.labeler }

fn is_best_match(all: [Drawn], a: Drawn, b: Drawn) -> Bool {
  all.all(rival => not is_same_report(rival, b) or likeness(a, rival) <= likeness(a, b))
}

fn joins(all: [Drawn], a: Drawn, b: Drawn) -> Bool {
  if a.tile != b.tile and a.is_piece() and b.is_piece() and likeness(a, b) >= 500 { return true }
  not is_same_report(a, b)
    and likeness(a, b) >= 100
    and is_best_match(all, a, b)
    and (is_best_match(all, b, a) or is_half_in(a.sides, b.sides))
}

fn Drawn.may_be_slice_of(self, whole: Drawn) -> Bool {
  @tile != whole.tile
    and @tile + whole.tile != 3
    and likeness(self, whole) >= 100
    and 2 * area(@part_of(whole.sides)) < area(whole.sides)
    and 4 * area(common(@sides, whole.sides)) >= 3 * area(whole.part_of(@sides))
}

// Whether `a` may be a slice of `whole`, and each box of that report that it joins anyway may be a
// slice of another box of `a`'s report. These go by position, since a report can repeat a box.
fn joins_in_doubt(all: [Drawn], a: Int, whole: Int) -> Bool {
  all[a].may_be_slice_of(all[whole]) and every b in all {
    if is_same_report(b, all[whole]) and (joins(all, all[a], b) or joins(all, b, all[a])) {
      any at, other in all {
        at != a and is_same_report(other, all[a]) and b.may_be_slice_of(other)
      }
    }
  }
}

fn draws_in(all: [Drawn], a: Int, b: Int) -> Bool {
  joins(all, all[a], all[b]) or joins_in_doubt(all, a, b)
}

fn spots_of(all: [Drawn]) -> List<List<Drawn>> {
  var spots = List<List<Int>>()
  for at in 0..all.size {
    var joined: List<Int> = [at], apart = List<List<Int>>()
    for spot in spots {
      if spot.any(other => draws_in(all, at, other) or draws_in(all, other, at)) {
        joined.extend(spot)
      } else {
        apart.push(spot)
      }
    }

    spots = apart + [joined]
  }

  spots.map(spot => spot.map(at => all[at]))
}

// The agreed box, or the reason for the dispute.
fn outcome_of(spot: [Drawn]) -> Text {
  if spot.any(a => spot.count(b => is_same_report(a, b)) > 1) { return "count" }
  by_tile = [0, 1, 2, 3].map(tile => spot.filter(box => box.tile == tile))
  pairs = by_tile.filter(both => both.size == 2 and likeness(both[0], both[1]) >= 500)
  if pairs.is_empty() {
    return if by_tile.any(both => both.size == 2) { "outline" } else { "missed" }
  }

  averages = pairs.map(pair => {
    sum = [0, 1, 2, 3].map(side => pair[0].sides[side] + pair[1].sides[side])
    sides: Sides = [sum[0] / 2, sum[1] / 2, (sum[2] + 1) / 2, (sum[3] + 1) / 2]
    Drawn { tile: pair[0].tile, labeler: "", sides }
  })

  var apple: Sides = [112, 112, 0, 0]
  for average in averages { apple = around(apple, average.sides) }

  for tile, both in by_tile {
    if not is_half_in(apple, tile_sides(tile)) { continue }
    if both.size < 2 { return "missed" }
    if not pairs.has(both) { return "outline" }
  }

  for side in 0..4 {
    is_seen = averages.any(average => {
      not is_cut(average.tile, apple, side) and (average.sides[side] - apple[side]).abs() <= 4
    })

    if not is_seen { return "cut_off" }
  }

  for a in averages {
    for b in averages {
      is_diagonal = a.tile + b.tile == 3
      if is_diagonal or area(common(a.sides, b.sides)) == 0 or likeness(a, b) >= 500 { continue }
      if not a.is_piece_in(b) and not b.is_piece_in(a) { return "outline" }
    }
  }

  if spot.all(box => box.fits(apple)) { "{apple}" } else { "outline" }
}

fn sides_of(rect: Rect) -> Sides { [rect.left, rect.top, rect.right, rect.bottom] }

fn describe(spot: [Drawn], outcome: Str) -> Text {
  "{outcome}: {spot.map(box => "{box.tile} {box.labeler} {box.sides}").sorted()}"
}

fn drawing_of(all: [Drawn], tile: Int, labeler: Str) -> Drawing {
  rects = all.filter(box => box.tile == tile and box.labeler == labeler).map(box => {
    Rect { left: box.sides[0], top: box.sides[1], right: box.sides[2], bottom: box.sides[3] }
  })

  Drawing { labeler, rects }
}

// What the real code makes of these boxes.
fn matched(all: [Drawn]) -> List<Text> {
  tiles = List.filled_by(4, tile => Pair(drawing_of(all, tile, "ann"), drawing_of(all, tile, "bo")))
  matching.match_picture(grid, tiles)
    .map(spot => {
      outcome = match spot.outcome {
        :agreed(rect) => "{sides_of(rect)}"
        :disputed(reason) => "{reason.name}"
        :reviewed(_) => panic("nobody has reviewed it")
      }

      boxes = spot.marks.map(mark => Drawn {
        tile: mark.id.tile,
        labeler: mark.id.labeler,
        sides: sides_of(mark.rect),
      })

      describe(boxes, outcome)
    })
    .sorted()
}

fn any_apple(edit rng: random.Rng) -> Sides {
  (x, y, most) = (rng.below(100), rng.below(100), if rng.chance(0.5) { 12 } else { 60 })
  common([x, y, x + rng.between(1, most), y + rng.between(1, most)], [0, 0, 112, 112])
}

// Each labeler draws what each tile shows of the apples. `slips` is how often a side is off, and a
// box is left out a third as often.
fn draw(edit rng: random.Rng, apples: [Sides], slips: F64) -> List<Drawn> {
  var all = List<Drawn>()
  for tile in 0..4 {
    for labeler in ["ann", "bo"] {
      for apple in apples {
        var sides = common(apple, tile_sides(tile))
        if area(sides) == 0 or rng.chance(slips / 3.0) { continue }
        for edit side in sides {
          if rng.chance(slips) { side += rng.between(-8, 8) }
        }

        sides = common(sides, tile_sides(tile))
        if area(sides) > 0 { all.push(Drawn { tile, labeler, sides }) }
      }
    }
  }

  all
}

test "matching finds the same spots as the plain version, and decides each alike" {
  var rng = random.new(1), outcomes = List<Text>()
  for round in 0..6_000 {
    apples = List.filled_by(1 + round % 3, _ => any_apple(edit rng))
    all = draw(edit rng, apples, if round % 2 == 0 { 0.1 } else { 0.4 })
    spots = spots_of(all)
    expect matched(all) == spots.map(spot => describe(spot, outcome_of(spot))).sorted()
    outcomes.append(spots.map(spot => outcome_of(spot)))
  }

  // Otherwise the pictures would be too easy or too hard to show much.
  for kind in ["[", "count", "missed", "outline", "cut_off"] {
    expect outcomes.count(outcome => outcome.starts_with(kind)) >= 100
  }
}

test "matching doubts the same slices as the plain version" {
  var rng = random.new(3), doubted = 0
  for _ in 0..3_000 {
    // These reach about to the far side of the overlap, or a little past it.
    apples = List.filled_by(rng.between(2, 3), at => {
      (start, end) = if at % 2 == 0 {
        (rng.below(35), rng.between(56, 72))
      } else {
        (rng.between(40, 56), rng.between(77, 112))
      }

      top = rng.below(60)
      sides: Sides = [start, top, end, top + rng.between(20, 50)]
      sides
    })

    all = draw(edit rng, apples, 0.3)
    expect matched(all) == spots_of(all).map(spot => describe(spot, outcome_of(spot))).sorted()
    is_doubted = any a in 0..all.size, b in 0..all.size {
      joins_in_doubt(all, a, b)
        and not joins(all, all[a], all[b])
        and not joins(all, all[b], all[a])
    }

    if is_doubted { doubted += 1 }
  }

  expect doubted >= 100
}

// This doesn't go by the rules, but by the harm: a reviewer's time wasted, or a box that's moved.
test "apples that everyone drew exactly are agreed exactly, even if they touch or are cut" {
  var rng = random.new(2)
  for _ in 0..2_000 {
    var apples = List<Sides>()
    for _ in 0..8 {
      apple = any_apple(edit rng)
      if apples.all(other => area(common(apple, other)) == 0) { apples.push(apple) }
    }

    outcomes = matched(draw(edit rng, apples, 0.0)).map(spot => copy spot.cut(':').0)
    expect outcomes.sorted() == apples.map(apple => "{apple}").sorted()
  }
}
