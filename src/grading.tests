import ./helpers { drawn, span, two_tiles }

// Ann's grades in the left tile, where the apples are these.
fn graded(rects: [Rect], apples: [Rect], elsewhere: [Rect] = []) -> List<Text> {
  grade(two_tiles, drawn(0, "ann", rects), apples, elsewhere, [], tile => if tile == 0 {
    ["ann"]
  } else {
    []
  }).map(found => if found.mistake is some(kind) { kind.name } else { "good" })
}

test "each kind of mistake is told apart" {
  apple = span(100, 200)
  expect graded([span(105, 205)], [apple]) == ["good"]
  expect graded([], [apple]) == ["missed"]
  expect graded([apple], []) == ["extra"]
  expect graded([span(195, 295)], [apple]) == ["extra", "missed"]
  expect graded([span(100, 300)], [apple, span(200, 300)]) == ["merged"]
  expect graded([span(100, 150), span(150, 200)], [apple]) == ["split", "split"]
  expect graded([span(50, 260)], [apple]) == ["too_large"]
  expect graded([span(120, 160)], [apple]) == ["too_small"]
  expect graded([span(150, 250)], [apple]) == ["misplaced"]
}

test "an apple that hides another isn't a merge if both were drawn" {
  apples = [span(100, 200), span(120, 160)]
  expect graded(apples, apples) == ["good", "good"]
}

test "nobody is blamed for what their tile hid" {
  expect graded([span(480, 512)], [span(480, 600)]) == ["good"]
  expect graded([], [span(480, 600)]).is_empty()
}

test "a box isn't extra if its apple was settled in another spot" {
  expect graded([span(100, 200)], [], [span(100, 200)]) == ["good"]
}

test "the commonest mistake comes first" {
  var tally = Tally {}
  for mistake in [some(Mistake.missed), none, some(:split), some(:split)] { tally.add(mistake) }
  expect tally.good == 1 and tally.typical() == [(:split, 2), (:missed, 1)]
}

test "a box that doesn't fit is too large from 3/2 of its apple's area, and too small up to 2/3" {
  apple = span(100, 220)
  expect graded([span(170, 350)], [apple]) == ["too_large"]
  expect graded([span(170, 349)], [apple]) == ["misplaced"]
  expect graded([span(170, 251)], [apple]) == ["misplaced"]
  expect graded([span(170, 250)], [apple]) == ["too_small"]

  // Only 60 pixels of this apple are on the box's side of the cut.
  cut = span(452, 700)
  expect graded([span(380, 512)], [cut]) == ["too_large"]
}

test "a box fits from half of the union, and is meant for an apple from a tenth" {
  apple = span(100, 200)
  expect graded([span(100, 150)], [apple]) == ["good"]
  expect graded([span(100, 149)], [apple]) == ["too_small"]
  expect graded([span(100, 110)], [apple]) == ["too_small"]
  expect graded([span(100, 109)], [apple]) == ["extra", "missed"]
}

test "a box takes in a second apple from half of it" {
  apples = [span(100, 200), span(200, 300)]
  expect graded([span(100, 250)], apples) == ["merged"]
  expect graded([span(100, 249)], apples) == ["good", "missed"]
}

test "an apple is missed from when its tile shows half of it" {
  expect graded([], [span(462, 562)]) == ["missed"]
  expect graded([], [span(463, 563)]).is_empty()
}

test "a slice of an apple is good, however little of it there is" {
  slice = Rect { left: 509, top: 148, right: 512, bottom: 152 }
  expect graded([slice], [span(509, 609)]) == ["good"]
}

test "another spot's apple excuses only a box that fits it" {
  expect graded([span(100, 149)], [], [span(100, 200)]) == ["extra"]
}

test "an apple that two tiles show is graded in each, for each labeler" {
  apple = span(460, 500)
  marks = drawn(0, "ann", [apple]) + drawn(1, "bo", [apple])
  expect grade(two_tiles, marks, [apple], [], [], _ => ["ann", "bo"]) == [
    Grade { labeler: "ann", mistake: none },
    Grade { labeler: "bo", mistake: none },
    Grade { labeler: "bo", mistake: :missed },
    Grade { labeler: "ann", mistake: :missed },
  ]
}

test "a box isn't extra if it's a piece of another spot's apple" {
  expect graded([span(480, 512)], [], [span(480, 600)]) == ["good"]
}

test "a slice that lies inside two apples is for the one that has no other box" {
  (large, small) = (span(490, 800), span(480, 530))
  slice = Rect { left: 490, top: 140, right: 512, bottom: 160 }
  expect graded([span(480, 512), slice], [large, small]) == ["good", "good"]
  expect graded([span(480, 512), slice], [small], [large]) == ["good", "good"]
  expect graded([span(480, 512), slice], [small]) == ["split", "split"]
}

test "a box in another spot excuses only its own labeler, and only for an apple that it fits" {
  apple = span(100, 200)
  spare = drawn(0, "ann", [span(100, 150)]) + drawn(0, "bo", [span(100, 149)])
  expect grade(two_tiles, [], [apple], [], spare, _ => ["ann", "bo", "cy"])
    == ["bo", "cy"].map(labeler => Grade { labeler, mistake: :missed })
}

test "taking grades back leaves no count negative, and one box fewer for each box" (
  counted: List<Mistake?>,
  guessed: List<Mistake?>,
) {
  var tally = Tally {}
  for mistake in counted { tally.add(mistake) }
  var exact = copy tally
  for mistake in guessed { exact.add(mistake) }
  grades = guessed.map(mistake => Grade { labeler: "ann", mistake })
  exact.take_back(grades)
  expect exact == tally

  tally.take_back(grades)
  expect tally.good >= 0 and tally.typical().all(((_, count)) => count > 0)
  boxes =
    tally.good + tally.typical().sum(((kind, count)) => if kind == :missed { 0 } else { count })
  (had, taken) =
    (counted.count(it => it != some(:missed)), guessed.count(it => it != some(:missed)))
  expect boxes == max(had - taken, 0)
}
