import ./geometry { Box }
import ./setup { label, match_now, matched_tile, reject_labeler }

// A scene seldom catches these moments, since the server matches a small picture at once.
test "a matching that has been overtaken saves nothing" {
  box = Box { x: 100, y: 50, width: 50, height: 50 }
  var state = matched_tile([box], [])
  reject_labeler(edit state, "bo")
  label(edit state, "cy", [box])
  late = setup.find_spots(state)
  match each("matched", "rejected", "labeled again", "corrected", "withdrawn") {
    "matched" => match_now(edit state)
    "rejected" => reject_labeler(edit state, "cy")
    "labeled again" => {
      reject_labeler(edit state, "cy")
      label(edit state, "di", [box])
    }
    "corrected" => _ = state.pictures.update("a", picture => { picture.grid.overlap = 32 })
    else => state = State {}
  }

  before = copy state
  setup.save_spots(edit state, late)
  expect state.spots.all().values() == before.spots.all().values()
  expect state.tallies.all().values() == before.tallies.all().values()
  expect is_matched(state.pictures, "a") == is_matched(before.pictures, "a")
}
