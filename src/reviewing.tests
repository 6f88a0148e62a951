import random
import ./matcher
import ./matching { Drawing, Pair }
import ./orchard { Apple, grid }
import ./queue { Job }
import ./rejecting
import ./standing
import ./state { Picture, Report }

// A matched picture, in which Ann and Bo drew exactly what each tile shows.
fn drawn_exactly(apples: [Apple]) -> State {
  drawn_by(tile => {
    rects = apples.filter_map(apple => apple.seen_in(grid.tile(tile)))
    Pair(Drawing { labeler: "ann", rects }, Drawing { labeler: "bo", rects })
  })
}

fn drawn_by(draw: fn(Int) -> Pair) -> State {
  var state = State {}
  tiles = List.filled_by(grid.tile_count(), draw)
  state.pictures.insert("a", Picture { url: "a", grid, is_matched: true })
  for tile, pair in tiles {
    for drawing in [pair.first, pair.second] {
      state.reports.insert(("a", tile, drawing.labeler), Report { rects: drawing.rects })
    }
  }

  for number, spot in matching.match_picture(grid, tiles) {
    state.spots.insert(("a", number), spot)
    if spot.outcome is :disputed(_) { state.dispute_jobs.insert(("a", number), Job(1)) }
  }

  state
}

// The apples that have a box in this spot, and aren't settled yet.
fn right_verdict(state: State, key: JobKey, apples: [Apple]) -> List<Box> {
  spot = state.spots.get(key) else panic("a job's spot exists")
  settled = state.spots.all().values().flat_map(other => other.apples()).map(apple => apple.rect)
  apples
    .filter(apple => spot.marks.any(mark => apple.seen_in(grid.tile(mark.id.tile)) == mark.rect))
    .filter(apple => not settled.any(rect => is_duplicate(rect, apple.rect())))
    .map(apple => apple.rect().to_box())
}

test "labelers who drew every apple exactly make no mistakes, however the spots divide their boxes" {
  (count, widest) = each((200, 140), (50, 320), (16, 640))
  var rng = random.new(1), disputes = 0
  for _ in 0..200 {
    apples = orchard.plant(edit rng, count, widest)
    var state = drawn_exactly(apples)
    while queue.claim_next(edit state.dispute_jobs, state.pictures, "rex", Moment.epoch())
        is some(key) {
      settlement = prepare(state, key, "rex", right_verdict(state, key, apples))
      expect settlement.spot.grades().filter(grade => grade.mistake is not none) == []
      queue.finish(edit state.dispute_jobs, key, "rex")
      replace_spot(edit state, key, settlement.spot)
      disputes += 1
    }
  }

  expect disputes >= 10
}

// Returns false if the verdict is refused.
pub fn give_verdict(edit state: State, key: JobKey, boxes: [Box]) -> Bool {
  var next = copy state
  expect next.dispute_jobs.update(key, job => { expect job.claim("rex", Moment.epoch()) })
  save_verdict(
    edit next,
    key,
    "rex",
    none,
    :ready(prepare(next, key, "rex", boxes)),
  ) catch refusal {
    expect refusal.code == "already_agreed"
    return false
  }

  state = next
  true
}

test "verdicts that stand are refused and graded just as if they were given in order" {
  var rng = random.new(2), stood = 0, refused = 0
  for _ in 0..30 {
    // Each labeler leaves out half of the apples, and draws some that aren't there.
    apples = orchard.plant(edit rng, 60, 400) + orchard.plant(edit rng, 30, 400)
    var state = drawn_by(tile => {
      seen = apples.filter_map(apple => apple.seen_in(grid.tile(tile)))
      Pair(
        Drawing { labeler: "ann", rects: seen.filter(_ => rng.chance(0.6)) },
        Drawing { labeler: "bo", rects: seen.filter(_ => rng.chance(0.6)) },
      )
    })

    found = state.spots.all().values()
    var rulings = List<standing.Ruling>()
    for key in state.dispute_jobs.all().keys() {
      if rng.chance(0.2) { continue }
      marks = found[key.1].marks
      var rects = List<Rect>()
      for rect in apples.map(apple => apple.rect()) {
        is_allowed = marks.any(mark => mark.rect.overlaps(rect))
          and not rects.any(other => is_duplicate(other, rect))
        if is_allowed and rng.chance(0.3) { rects.push(rect) }
      }

      stands = give_verdict(edit state, key, rects.map(rect => rect.to_box()))
      if stands { stood += 1 } else { refused += 1 }
      boxes = marks.map(mark => mark.id).sorted()
      rulings.push(standing.Ruling { boxes, reviewer: "rex", rects })
    }

    rng.shuffle(edit rulings)
    expect standing.settle_again(grid, found, rulings, _ => ["ann", "bo"])
      == state.spots.all().values()
  }

  expect stood >= 300 and refused >= 30
}

test "a verdict that was graded before a rejection isn't saved in the next matching" {
  box = Box { x: 100, y: 50, width: 50, height: 50 }
  var state = rejecting.labeled([box], [])
  key = queue.claim_next(edit state.dispute_jobs, state.pictures, "rex", Moment.epoch())
    else panic("there's a dispute")
  late = prepare(state, key, "rex", [box])

  // It's the same spot, and Rex holds it again, but it's Cy who has missed the apple now.
  rejecting.reject_and_relabel(edit state, "bo", "cy", [])
  matcher.match_now(edit state, "a")
  expect queue.claim_next(edit state.dispute_jobs, state.pictures, "rex", Moment.epoch())
    == some(key)
  expect save_verdict(edit state, key, "rex", none, :ready(late)) fails error.Error {
    status: 409,
    ..,
  }
}
