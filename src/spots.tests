import ./helpers { drawn, span, two_tiles }

// Which of the reviewer's boxes is supported by a box that only Ann drew.
fn supported_by(rect: Rect, verdict: [Rect]) -> List<Rect> {
  var spot = Spot(two_tiles, drawn(0, "ann", [rect]))
  spot.review(two_tiles, "rex", verdict, [])
  expect spot.apples().map(apple => apple.rect) == verdict
  spot.apples().filter(apple => not apple.support.is_empty()).map(apple => apple.rect)
}

test "a box supports the apple that it fits best, wherever that is in the verdict" {
  (best, fair, poor) = (span(100, 190), span(140, 200), span(100, 150))
  verdict = each([best, fair, poor], [fair, best, poor], [poor, fair, best])
  expect supported_by(span(100, 200), verdict) == [best]
}

test "a box that fits two apples equally supports the first" {
  (left, right) = (span(100, 150), span(150, 200))
  expect supported_by(span(100, 200), [left, right]) == [left]
  expect supported_by(span(100, 200), [right, left]) == [right]
}

test "a box supports no apple that it doesn't fit" {
  expect supported_by(span(100, 200), [span(100, 149), span(300, 400)]).is_empty()
  expect supported_by(span(100, 200), []).is_empty()
}

// Makes a verdict like one that an earlier version saved.
pub fn forget_grades(edit spot: Spot) {
  :reviewed(verdict) = spot.outcome else return
  spot = Spot { marks: spot.marks, outcome: :reviewed(Verdict { ..verdict, grades: none }) }
}
