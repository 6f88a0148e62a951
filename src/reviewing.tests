import random
import ./orchard { Apple, boxes_in, grid }
import ./setup {
  give_verdict, hold_dispute, label, match_now, matched_picture, matched_tile, reject_labeler,
}

// The apples that have a box in this spot, and aren't settled yet.
fn right_verdict(state: State, key: JobKey, apples: [Apple]) -> List<Box> {
  spot = state.spots.get(key) else panic("a job's spot exists")
  settled = state.spots.all().values().flat_map(other => other.apples()).map(apple => apple.rect)
  apples
    .filter(apple => spot.marks.any(mark => apple.seen_in(grid.tile(mark.id.tile)) == mark.rect))
    .filter(apple => not settled.any(rect => is_duplicate(rect, apple.rect())))
    .map(apple => apple.rect().to_box())
}

test "labelers who drew every apple exactly make no mistakes, however the spots divide their boxes" {
  (count, widest) = each((200, 140), (50, 320), (16, 640))
  var rng = random.new(1), disputes = 0
  for _ in 0..200 {
    apples = orchard.plant(edit rng, count, widest)
    var state = matched_picture(grid, (_, region) => boxes_in(region, apples))
    for key in state.dispute_jobs.all().keys() {
      expect give_verdict(edit state, key.1, right_verdict(state, key, apples))
      settled = state.spots.get(key) else panic("a verdict keeps its spot")
      expect settled.grades().filter(grade => grade.mistake is not none) == []
      disputes += 1
    }
  }

  expect disputes >= 10
}

test "a verdict that was graded before a rejection isn't saved in the next matching" {
  box = Box { x: 100, y: 50, width: 50, height: 50 }
  var state = matched_tile([box], [])
  key = hold_dispute(edit state, 0)
  late = draft_verdict(state, key, "rex", [box])

  // It's the same spot, and Rex holds it again, but it's Cy who has missed the apple now.
  reject_labeler(edit state, "bo")
  label(edit state, "cy", [])
  match_now(edit state)
  _ = hold_dispute(edit state, 0)
  expect save_verdict(edit state, key, "rex", none, :ready(late)) fails error.Error {
    status: 409,
    ..,
  }
}
