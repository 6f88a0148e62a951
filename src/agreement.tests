import ./helpers { drawn, span, two_tiles }

// Ann and Bo label the left tile, and Cy and Di the right.
fn judged(ann: [Rect], bo: [Rect], cy: [Rect] = [], di: [Rect] = []) -> Finding {
  judge(
    two_tiles,
    drawn(0, "ann", ann) + drawn(0, "bo", bo) + drawn(1, "cy", cy) + drawn(1, "di", di),
  )
}

test "two boxes that share half of their area are averaged" {
  expect judged([span(10, 100)], [span(15, 105)]) == :agreed(span(12, 103))
  expect judged([span(0, 100)], [span(0, 50)]) == :agreed(span(0, 75))
  expect judged([span(0, 100)], [span(0, 49)]) == :disputed(:outline)
}

test "one labeler isn't enough, even from two tiles" {
  expect judged([span(0, 100)], []) == :disputed(:missed)

  apple = span(460, 500)
  expect judge(two_tiles, drawn(0, "ann", [apple]) + drawn(1, "ann", [apple])) == :disputed(:missed)
}

test "two apples against one is a dispute, even if one of them is alike" {
  expect judged([span(0, 200)], [span(0, 150), span(150, 200)]) == :disputed(:count)
}

test "the pieces of a cut apple make one box" {
  expect judged([span(300, 512)], [span(304, 510)], [span(448, 700)], [span(450, 690)])
    == :agreed(span(302, 695))
}

test "half an apple isn't agreed, nor an end that only one labeler drew" {
  left = [span(300, 512)]
  expect judged(left, left) == :disputed(:cut_off)
  expect judged(left, left, [span(448, 550)]) == :disputed(:cut_off)
}

test "everyone who was shown half of an apple has to draw it" {
  apple = [span(460, 500)]
  expect judged(apple, apple, apple, apple) == :agreed(apple[0])
  expect judged(apple, apple, apple) == :disputed(:missed)
  expect judged(apple, apple, apple, [span(460, 470)]) == :disputed(:outline)
  expect judged([span(398, 498)], [span(398, 498)]) == :disputed(:missed)
  expect judged([span(397, 497)], [span(397, 497)]) == :agreed(span(397, 497))
}

test "a slice may be drawn or left out, but has to lie on the apple" {
  apple = [span(355, 455)]
  slice = Rect { left: 448, top: 135, right: 455, bottom: 165 }
  expect judged(apple, apple) == :agreed(apple[0])
  expect judged(apple, apple, [slice]) == :agreed(apple[0])
  expect judged(apple, apple, [slice], [slice]) == :agreed(apple[0])
  expect judged(apple, apple, [span(448, 500)]) == :disputed(:outline)
}

test "two tiles that show different apples don't make one box around both" {
  // Each tile's labelers drew their own apple, and left out the slice of the other.
  (left, right) = ([span(300, 500)], [span(448, 600)])
  expect judged(left, left, right, right) == :disputed(:outline)
}

test "a slice that ends well before a cut isn't the rest of the apple" {
  (left, slice) = ([span(300, 512)], [span(448, 458)])
  expect judged(left, left, slice, slice) == :disputed(:cut_off)
}
