import random
import ./orchard { Apple, boxes_in, grid }
import ./setup {
  give_verdict, hold_dispute, label, match_now, matched_picture, matched_tile, reject_labeler,
}
import ./standing

// The apples that have a box in this spot, and aren't settled yet.
fn right_verdict(state: State, key: JobKey, apples: [Apple]) -> List<Box> {
  spot = state.spots.get(key) else panic("a job's spot exists")
  settled = state.spots.all().values().flat_map(other => other.apples()).map(apple => apple.rect)
  apples
    .filter(apple => spot.marks.any(mark => apple.seen_in(grid.tile(mark.id.tile)) == mark.rect))
    .filter(apple => not settled.any(rect => is_duplicate(rect, apple.rect())))
    .map(apple => apple.rect().to_box())
}

test "labelers who drew every apple exactly make no mistakes, however the spots divide their boxes" {
  (count, widest) = each((200, 140), (50, 320), (16, 640))
  var rng = random.new(1), disputes = 0
  for _ in 0..200 {
    apples = orchard.plant(edit rng, count, widest)
    var state = matched_picture(grid, (_, region) => boxes_in(region, apples))
    for key in state.dispute_jobs.all().keys() {
      expect give_verdict(edit state, key.1, right_verdict(state, key, apples))
      settled = state.spots.get(key) else panic("a verdict keeps its spot")
      expect settled.grades().filter(grade => grade.mistake is not none) == []
      disputes += 1
    }
  }

  expect disputes >= 10
}

test "verdicts that stand are refused and graded just as if they were given in order" {
  var rng = random.new(2), stood = 0, refused = 0
  for _ in 0..30 {
    // Each labeler leaves out half of the apples, and draws some that aren't there.
    apples = orchard.plant(edit rng, 60, 400) + orchard.plant(edit rng, 30, 400)
    var state = matched_picture(grid, (_, region) => {
      boxes_in(region, apples).filter(_ => rng.chance(0.6))
    })

    found = state.spots.all().values()
    var rulings = List<standing.Ruling>()
    for key in state.dispute_jobs.all().keys() {
      if rng.chance(0.2) { continue }
      marks = found[key.1].marks
      var rects = List<Rect>()
      for rect in apples.map(apple => apple.rect()) {
        is_allowed = marks.any(mark => mark.rect.overlaps(rect))
          and not rects.any(other => is_duplicate(other, rect))
        if is_allowed and rng.chance(0.3) { rects.push(rect) }
      }

      stands = give_verdict(edit state, key.1, rects.map(rect => rect.to_box()))
      if stands { stood += 1 } else { refused += 1 }
      boxes = marks.map(mark => mark.id).sorted()
      rulings.push(standing.Ruling { boxes, reviewer: "rex", rects })
    }

    rng.shuffle(edit rulings)
    expect standing.settle_again(grid, found, rulings, _ => ["ann", "bo"])
      == state.spots.all().values()
  }

  expect stood >= 300 and refused >= 30
}

test "a verdict that was graded before a rejection isn't saved in the next matching" {
  box = Box { x: 100, y: 50, width: 50, height: 50 }
  var state = matched_tile([box], [])
  key = hold_dispute(edit state, 0)
  late = prepare(state, key, "rex", [box])

  // It's the same spot, and Rex holds it again, but it's Cy who has missed the apple now.
  reject_labeler(edit state, "bo")
  label(edit state, "cy", [])
  match_now(edit state)
  _ = hold_dispute(edit state, 0)
  expect save_verdict(edit state, key, "rex", none, :ready(late)) fails error.Error {
    status: 409,
    ..,
  }
}
