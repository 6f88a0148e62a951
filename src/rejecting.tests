import ./geometry { Box }
import ./helpers { two_tiles }
import ./labeling
import ./matcher
import ./reviewing
import ./tiling { Grid }

const now = Moment.epoch()
const whole = Box { x: 50, y: 50, width: 50, height: 50 }
const left = Box { ..whole, width: 25 }
const right = Box { ..left, x: 75 }

fn State.label(edit self, labeler: Str, boxes: [Box]) {
  (id, tile) =
    queue.claim_next(edit @tile_jobs, @pictures, labeler, now) else panic("there's a tile")
  _ = labeling.accept_report(edit self, labeler, id, tile, boxes)
}

// A matched picture of one tile.
pub fn labeled(ann: [Box], bo: [Box]) -> State {
  var state = State {}
  state.pictures.insert("a", Picture { url: "a", grid: Grid { ..two_tiles, width: 500 } })
  state.tile_jobs.insert(("a", 0), Job(2))
  state.label("ann", ann)
  state.label("bo", bo)
  matcher.match_now(edit state, "a")
  state
}

fn State.settle(edit self, number: Int, boxes: [Box]) {
  expect reviewing.give_verdict(edit self, ("a", number), boxes)
}

// Makes the verdicts so far like those that an earlier version saved.
fn State.forget_grades(edit self) {
  for key in @spots.all().keys() {
    _ = @spots.update(key, spot => spots.forget_grades(edit spot))
  }
}

fn State.reject(edit self, labeler: Str) {
  _ = reject_reports(edit self, "a", labeler, regrade_old_verdicts(self, "a"))
}

pub fn reject_and_relabel(edit state: State, rejected: Str, labeler: Str, boxes: [Box]) {
  state.reject(rejected)
  state.label(labeler, boxes)
}

fn State.grades(self, labeler: Str) -> (Int, List<(grading.Mistake, Int)>) {
  tally = @tallies.get(labeler) else panic("they have reported")
  (tally.good, tally.typical())
}

test "old verdicts that were given in order are taken back exactly, along with any new ones" {
  old_count = each(0..=4)
  var state = labeled([left, Box { ..whole, x: 200 }], [right, Box { ..whole, x: 300 }])

  // These stand for Ann's other pictures.
  others = grading.Tally {
    tiles: 9,
    good: 5,
    mistakes: Map.of(grading.Mistake.all, kind => (kind, 5)),
  }

  state.tallies.put("ann", others)
  verdicts: List<List<Box>> = [[], [Box { ..whole, x: 200 }], [whole], [Box { ..whole, x: 300 }]]
  for number, boxes in verdicts {
    state.settle(number, boxes)
    if number < old_count { state.forget_grades() }
  }

  evidence = state.grades("bo")
  state.reject("bo")
  expect state.tallies.get("ann") == some(others) and state.grades("bo") == evidence
}

test "old verdicts that were given out of order leave no count negative, and no box counted twice" {
  var state = labeled([left], [right])
  state.settle(1, [whole])
  state.settle(0, [])
  state.forget_grades()

  // In the order of the spots, Ann's box would have been extra.
  expect state.grades("ann") == (1, [])
  state.reject("bo")
  expect state.grades("ann") == (0, [])

  // The old verdict about her box stands.
  state.label("cy", [])
  matcher.match_now(edit state, "a")
  expect state.grades("ann") == (0, [(:extra, 1)])
}

test "old verdicts are taken back once, even if two rejections read them at the same time" {
  var state = labeled([whole], [])
  state.settle(0, [whole])
  state.forget_grades()
  mistakes.count(edit state, [Grade { labeler: "bo", mistake: :missed }])
  old_grades = regrade_old_verdicts(state, "a")
  for labeler in ["bo", "ann"] { _ = reject_reports(edit state, "a", labeler, old_grades) }
  expect state.grades("ann") == (0, []) and state.grades("bo") == (0, [(:missed, 2)])
}
