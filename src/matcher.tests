import ./geometry { Box }
import ./rejecting

fn prepare(state: State, id: Str) -> Settled {
  (grid, tiles) = reports_of(state, id)
  Settled(Matching(grid, tiles), state.rulings_of(id))
}

fn finish(edit state: State, id: Str, prepared: Settled) {
  var tx = saved_state.fake_tx("", Moment.epoch())
  save_if_current(edit state, edit tx, id, prepared)
}

// Does what the picture's job would.
pub fn match_now(edit state: State, id: Str) { finish(edit state, id, prepare(state, id)) }

// A scene seldom catches these moments, since the server matches a small picture at once.
test "a matching that has been overtaken saves nothing" {
  box = Box { x: 100, y: 50, width: 50, height: 50 }
  var state = rejecting.labeled([box], [])
  rejecting.reject_and_relabel(edit state, "bo", "cy", [box])
  late = prepare(state, "a")
  match each("matched", "rejected", "labeled again", "corrected", "withdrawn") {
    "matched" => match_now(edit state, "a")
    "rejected" => _ = rejecting.reject_reports(edit state, "a", "cy", [])
    "labeled again" => rejecting.reject_and_relabel(edit state, "cy", "di", [box])
    "corrected" => _ = state.pictures.update("a", picture => { picture.grid.overlap = 32 })
    else => state = State {}
  }

  before = copy state
  finish(edit state, "a", late)
  expect state.spots.all().values() == before.spots.all().values()
  expect state.tallies.all().values() == before.tallies.all().values()
  expect state.is_matched("a") == before.is_matched("a")
}
