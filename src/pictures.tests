import ./helpers { two_tiles }

// A scene can't catch this moment, since the server matches a small picture at once.
test "a labeled picture isn't done until it has been matched" {
  var state = State {}
  state.pictures.put("a", Picture { url: "a", grid: two_tiles })
  expect status_of(state, "a") == :matching

  state.pictures.put("a", Picture { url: "a", grid: two_tiles, is_matched: true })
  expect status_of(state, "a") == :done
}
