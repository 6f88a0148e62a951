import ./geometry { Rect }
import ./helpers { drawn, span, two_tiles }

// Each group, as in "ann0 bo1".
fn groups(marks: [Mark]) -> List<Text> {
  group(two_tiles, marks)
    .map(found => found.map(mark => "{mark.id.labeler}{mark.id.number}").join(" "))
}

fn in_one_tile(ann: [Rect], bo: [Rect]) -> List<Text> {
  groups(drawn(0, "ann", ann) + drawn(0, "bo", bo))
}

test "apples that overlap each other are paired separately" {
  expect in_one_tile([span(0, 100), span(30, 130)], [span(32, 128), span(2, 99)])
    == ["ann0 bo1", "ann1 bo0"]
  expect in_one_tile([span(0, 100), span(30, 60)], [span(0, 100), span(31, 60)])
    == ["ann0 bo0", "ann1 bo1"]
}

test "two boxes join the one that's around both" {
  expect in_one_tile([span(0, 200)], [span(0, 120), span(120, 200)]) == ["ann0 bo0 bo1"]
  expect in_one_tile([span(0, 100), span(100, 200)], [span(0, 200)]) == ["ann0 ann1 bo0"]
}

test "an apple that one labeler left out doesn't drag in its neighbor" {
  expect in_one_tile([span(0, 100), span(70, 170)], [span(0, 100)]) == ["ann0 bo0", "ann1"]
}

test "boxes that are far from alike stay together if neither has a better match" {
  expect in_one_tile([span(0, 55)], [span(45, 100)]) == ["ann0 bo0"]
  expect in_one_tile([span(0, 55)], [span(46, 100)]) == ["ann0", "bo0"]
}

test "a box around the whole tile doesn't gather every apple in it" {
  whole = Rect { left: 0, top: 0, right: 512, bottom: 500 }
  expect in_one_tile([whole], [span(0, 100), span(200, 300)]) == ["ann0", "bo0", "bo1"]
}

test "pieces that a tile's edge cut are joined, however little they share" {
  expect groups(drawn(0, "ann", [span(50, 512)]) + drawn(1, "bo", [span(448, 900)])) == ["ann0 bo0"]

  sliver = Rect { left: 448, top: 135, right: 451, bottom: 165 }
  expect groups(drawn(0, "ann", [span(351, 451)]) + drawn(1, "bo", [sliver])) == ["ann0 bo0"]
}

test "two slices that are most like each other join the apples that they may be slices of" {
  // The slices are those of round apples, which are shorter.
  slices = [span(452, 512), span(448, 508)].map(rect => Rect { ..rect, top: 110, bottom: 190 })
  (left, right) = (drawn(0, "ann", [span(208, 508), slices[0]]), [slices[1], span(452, 752)])
  expect groups(left + drawn(1, "bo", right)) == ["ann0 ann1 bo0 bo1"]

  // With no apple for the other to be a slice of, they're the two pieces of a small one.
  expect groups(left + drawn(1, "bo", right[..1])) == ["ann0", "ann1 bo0"]
}

test "boxes that stop short of the edges aren't pieces" {
  expect groups(drawn(0, "ann", [span(50, 508)]) + drawn(1, "bo", [span(452, 900)]))
    == ["ann0", "bo0"]
}
