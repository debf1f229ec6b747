import ../window/samples { ring }

fn hourglass(waist: Int) -> List<Point> {
  ring([(0, 0), (100, 0), (40 + waist, 100), (100, 200), (0, 200), (40, 100)])
}

test "a waist may be as thin as the limit, and no thinner" {
  expect find_neck(hourglass(15)) is none
  expect find_neck(hourglass(14))?.width == 14
}

test "the calipers go on the narrowest place, wherever the rim starts" {
  var rim = hourglass(6)
  rim.rotate_left(each(0..6))
  neck = find_neck(rim) else panic("no neck")
  expect neck.width == 6 and neck.from.toward(neck.to, 0.5).distance(Vec(43.0, 100.0)) < 2.0
}

test "a corner that comes close to the middle of a side makes a neck" {
  expect find_neck(ring([(0, 0), (101, 41), (200, 0), (200, 50), (0, 50)]))?.width == 9
}

test "a long sliver is all neck, but a small chip can be cut" {
  expect find_neck(ring([(0, 0), (200, 0), (200, 10), (0, 10)]))?.width == 10
  expect find_neck(ring([(0, 0), (40, 0), (40, 10), (0, 10)])) is none
}

test "an ordinary corner isn't a neck, but a needle is" {
  expect find_neck(ring([(0, 0), (200, 0), (200, 120)])) is none
  expect find_neck(ring([(0, 0), (200, 0), (200, 40)]))?.width == 6
}

test "a narrow gap outside the pane isn't its neck" {
  slotted = ring([(0, 0), (50, 0), (50, 100), (55, 100), (55, 0), (99, 0), (99, 150), (0, 150)])
  expect find_neck(slotted) is none
}
