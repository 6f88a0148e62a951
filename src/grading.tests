import ./helpers { drawn, span, two_tiles }

// Ann's grades in the left tile, where the apples are these.
fn graded(rects: [Rect], apples: [Rect], elsewhere: [Rect] = []) -> List<Text> {
  grade(two_tiles, drawn(0, "ann", rects), apples, elsewhere, tile => if tile == 0 {
    ["ann"]
  } else {
    []
  }).map(found => if found.mistake is some(kind) { kind.name } else { "good" })
}

test "each kind of mistake is told apart" {
  apple = span(100, 200)
  expect graded([span(105, 205)], [apple]) == ["good"]
  expect graded([], [apple]) == ["missed"]
  expect graded([apple], []) == ["extra"]
  expect graded([span(195, 295)], [apple]) == ["extra", "missed"]
  expect graded([span(100, 300)], [apple, span(200, 300)]) == ["merged"]
  expect graded([span(100, 150), span(150, 200)], [apple]) == ["split", "split"]
  expect graded([span(50, 260)], [apple]) == ["too_large"]
  expect graded([span(120, 160)], [apple]) == ["too_small"]
  expect graded([span(150, 250)], [apple]) == ["misplaced"]
}

test "an apple that hides another isn't a merge if both were drawn" {
  apples = [span(100, 200), span(120, 160)]
  expect graded(apples, apples) == ["good", "good"]
}

test "nobody is blamed for what their tile hid" {
  expect graded([span(480, 512)], [span(480, 600)]) == ["good"]
  expect graded([], [span(480, 600)]).is_empty()
}

test "a box isn't extra if its apple was settled in another spot" {
  expect graded([span(100, 200)], [], [span(100, 200)]) == ["good"]
}

test "the commonest mistake comes first" {
  var tally = Tally {}
  for mistake in [some(Mistake.missed), none, some(:split), some(:split)] { tally.add(mistake) }
  expect tally.good == 1 and tally.typical() == [(:split, 2), (:missed, 1)]
}
