import random
import ./geometry { Box, Rect }
import ./setup { give_verdict, label, match_now, matched_tile, reject_labeler }

const whole = Box { x: 50, y: 50, width: 50, height: 50 }
const left = Box { ..whole, width: 25 }
const right = Box { ..left, x: 75 }

// Makes the verdicts so far like those that an earlier version saved.
fn State.forget_grades(edit self) {
  for key in @spots.all().keys() {
    _ = @spots.update(key, spot => spots.forget_grades(edit spot))
  }
}

fn State.grades(self, labeler: Str) -> (Int, List<(grading.Mistake, Int)>) {
  tally = @tallies.get(labeler) else panic("they have reported")
  (tally.good, tally.typical())
}

test "old verdicts that were given in order are taken back exactly, along with any new ones" {
  old_count = each(0..=4)
  var state = matched_tile([left, Box { ..whole, x: 200 }], [right, Box { ..whole, x: 300 }])

  // These stand for Ann's other pictures.
  others = grading.Tally {
    tiles: 9,
    good: 5,
    mistakes: Map.of(grading.Mistake.all, kind => (kind, 5)),
  }

  state.tallies.put("ann", others)
  verdicts: List<List<Box>> = [[], [Box { ..whole, x: 200 }], [whole], [Box { ..whole, x: 300 }]]
  for number, boxes in verdicts {
    expect give_verdict(edit state, number, boxes)
    if number < old_count { state.forget_grades() }
  }

  evidence = state.grades("bo")
  reject_labeler(edit state, "bo")
  expect state.tallies.get("ann") == some(others) and state.grades("bo") == evidence
}

test "old verdicts that were given out of order leave no count negative, and no box counted twice" {
  var state = matched_tile([left, Box { ..whole, x: 200 }], [right])
  expect give_verdict(edit state, 2, [whole])
  for number in 0..2 { expect give_verdict(edit state, number, []) }
  state.forget_grades()

  // In the order of the spots, Ann's first box would have been extra too.
  expect state.grades("ann") == (1, [(:extra, 1)])
  reject_labeler(edit state, "bo")
  expect state.grades("ann") == (0, [])

  // The old verdict about her second box stands. Her first overlaps an apple that's gone.
  label(edit state, "cy", [])
  match_now(edit state)
  expect state.grades("ann") == (0, [(:extra, 1)]) and state.dispute_jobs.all().keys() == [("a", 0)]
}

test "old verdicts are taken back once, even if two rejections read them at the same time" {
  var state = matched_tile([whole], [])
  expect give_verdict(edit state, 0, [whole])
  state.forget_grades()
  mistakes.count(edit state, [Grade { labeler: "bo", mistake: :missed }])
  old_grades = regrade_old_verdicts(state, "a")
  for labeler in ["bo", "ann"] { _ = reject_reports(edit state, "a", labeler, old_grades) }
  expect state.grades("ann") == (0, []) and state.grades("bo") == (0, [(:missed, 2)])
}

// Rex draws each of these apples in the first dispute that touches it. Returns what he was asked.
fn State.settle_all(edit self, apples: [Rect]) -> List<Spot> {
  var asked = List<Spot>()
  for key in @dispute_jobs.all().keys() {
    spot = @spots.get(key) else panic("a job's spot exists")
    wanted = apples.filter(apple => touches(spot, apple) and not @lists(apple))
    expect give_verdict(edit self, key.1, wanted.map(apple => apple.to_box()))
    asked.push(spot)
  }

  asked
}

fn touches(spot: Spot, apple: Rect) -> Bool { spot.marks.any(mark => mark.rect.overlaps(apple)) }

// Whether a listed apple shares half of its union with this one.
fn State.lists(self, apple: Rect) -> Bool {
  @spots.all().values().flat_map(spot => spot.apples()).any(listed => {
    3 * listed.rect.shared_area(apple) >= listed.rect.area() + apple.area()
  })
}

// Each apple is left out, drawn exactly, or drawn as a small box somewhere on it.
fn careless(edit rng: random.Rng, apples: [Rect]) -> List<Box> {
  apples.filter_map(apple => match rng.below(3) {
    0 => none
    1 => some(apple.to_box())
    else => {
      (x, y) = (apple.left + rng.between(-10, 45), apple.top + rng.between(-10, 45))
      some(Box { x, y, width: 15, height: 15 })
    }
  })
}

// This doesn't go by the rules, but by the harm: an apple that's lost, or a question asked twice.
test "after a rejection, every apple under a disputed box is listed, and no more is asked" {
  var rng = random.new(1), asked_again = 0, stood = 0
  apples = List.filled_by(6, at => {
    (x, y) = (20 + at % 3 * 55, 20 + at / 3 * 55)
    Rect { left: x, top: y, right: x + 50, bottom: y + 50 }
  })

  for _ in 0..500 {
    var state = matched_tile(careless(edit rng, apples), careless(edit rng, apples))
    before = state.settle_all(apples).map(spot => spot.marks)
    reject_labeler(edit state, "bo")
    label(edit state, "cy", careless(edit rng, apples))
    match_now(edit state)
    missing = apples.filter(apple => not state.lists(apple))
    stood += state.verdicts_in("a").size
    for spot in state.settle_all(apples).filter(spot => before.has(spot.marks)) {
      asked_again += 1
      expect missing.any(apple => touches(spot, apple))
    }

    for spot in state.spots.all().values().filter(spot => spot.outcome is :reviewed(_)) {
      for apple in apples.filter(apple => touches(spot, apple)) { expect state.lists(apple) }
    }
  }

  expect asked_again >= 50 and stood >= 50
}
