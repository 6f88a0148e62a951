// Does what the picture's job would.
pub fn match_now(edit state: State, id: Str) {
  (grid, tiles) = reports_of(state, id)
  var tx = saved_state.fake_tx("", Moment.epoch())
  save_if_current(edit state, edit tx, id, Settled(Matching(grid, tiles), state.rulings_of(id)))
}
