import ./geometry { Box }
import ./setup { give_verdict, label, match_now, matched_tile, reject_labeler }

const whole = Box { x: 50, y: 50, width: 50, height: 50 }
const left = Box { ..whole, width: 25 }
const right = Box { ..left, x: 75 }

// Makes the verdicts so far like those that an earlier version saved.
fn State.forget_grades(edit self) {
  for key in @spots.all().keys() {
    _ = @spots.update(key, spot => spots.forget_grades(edit spot))
  }
}

fn State.grades(self, labeler: Str) -> (Int, List<(grading.Mistake, Int)>) {
  tally = @tallies.get(labeler) else panic("they have reported")
  (tally.good, tally.typical())
}

test "old verdicts that were given in order are taken back exactly, along with any new ones" {
  old_count = each(0..=4)
  var state = matched_tile([left, Box { ..whole, x: 200 }], [right, Box { ..whole, x: 300 }])

  // These stand for Ann's other pictures.
  others = grading.Tally {
    tiles: 9,
    good: 5,
    mistakes: Map.of(grading.Mistake.all, kind => (kind, 5)),
  }

  state.tallies.put("ann", others)
  verdicts: List<List<Box>> = [[], [Box { ..whole, x: 200 }], [whole], [Box { ..whole, x: 300 }]]
  for number, boxes in verdicts {
    expect give_verdict(edit state, number, boxes)
    if number < old_count { state.forget_grades() }
  }

  evidence = state.grades("bo")
  reject_labeler(edit state, "bo")
  expect state.tallies.get("ann") == some(others) and state.grades("bo") == evidence
}

test "old verdicts that were given out of order leave no count negative, and no box counted twice" {
  var state = matched_tile([left, Box { ..whole, x: 200 }], [right])
  expect give_verdict(edit state, 2, [whole])
  for number in 0..2 { expect give_verdict(edit state, number, []) }
  state.forget_grades()

  // In the order of the spots, Ann's first box would have been extra too.
  expect state.grades("ann") == (1, [(:extra, 1)])
  reject_labeler(edit state, "bo")
  expect state.grades("ann") == (0, [])

  // The old verdict about her second box stands. Her first overlaps an apple that's gone.
  label(edit state, "cy", [])
  match_now(edit state)
  expect state.grades("ann") == (0, [(:extra, 1)]) and state.dispute_jobs.all().keys() == [("a", 0)]
}

test "old verdicts are taken back once, even if two rejections read them at the same time" {
  var state = matched_tile([whole], [])
  expect give_verdict(edit state, 0, [whole])
  state.forget_grades()
  mistakes.count(edit state, [Grade { labeler: "bo", mistake: :missed }])
  old_grades = regrade_old_verdicts(state, "a")
  for labeler in ["bo", "ann"] { _ = reject_reports(edit state, "a", labeler, old_grades) }
  expect state.grades("ann") == (0, []) and state.grades("bo") == (0, [(:missed, 2)])
}
