import ../testing/samples { at, odd_rims, ring }
import ./ruler { expect_true_notches }

test "a convex pane has no notch" {
  expect find_notches(ring([(0, 0), (50, 0), (100, 0), (140, 90), (0, 200)])).is_empty()
}

test "a notch may be as deep as the limit, and no deeper" {
  expect find_notches(ring([(0, 0), (50, 25), (100, 0), (100, 99), (0, 99)])).is_empty()
  expect find_notches(ring([(0, 0), (50, 26), (100, 0), (100, 99), (0, 99)]))
    == [Notch { mouth: Side { from: at(0, 0), to: at(100, 0) }, tip: at(50, 26), depth: 26 }]
}

test "the inside corner of an L is measured from the ruler across it" {
  // The bay is a right triangle with sides of 90, 120 and 150, so it's 72 high.
  l_shape = ring([(0, 0), (50, 0), (50, 90), (170, 90), (170, 140), (0, 140)])
  expect find_notches(l_shape).map(notch => notch.depth) == [72]
}

test "a smooth curve is a notch too, if it's deep" {
  bite = ring([(0, 0), (20, 20), (45, 32), (70, 35), (95, 32), (140, 0), (140, 99), (0, 99)])
  expect find_notches(bite).map(notch => (notch.tip, notch.depth)) == [(at(70, 35), 35)]
}

test "two notches in one side are both found, wherever the rim starts" {
  var rim = ring([(0, 0), (20, 30), (40, 0), (60, 40), (80, 0), (80, 99), (0, 99)])
  rim.rotate_left(each(0..7))
  expect find_notches(rim).map(notch => notch.depth).sorted() == [30, 40]
}

test "a notch that runs in under the rim is measured from the end of its mouth" {
  undercut =
    ring([(0, 0), (20, 0), (20, 14), (88, 14), (40, 5), (40, 0), (99, 0), (99, 99), (0, 99)])
  expect find_notches(undercut).map(notch => (notch.tip, notch.depth)) == [(at(88, 14), 50)]
}

test "any pane has just the notches that a ruler finds" (seed: Int) {
  for rim in odd_rims(seed, 120) + odd_rims(seed, 400) { expect_true_notches(rim) }

  // On a coarse grid, many corners are in line.
  for rim in odd_rims(seed, 12) { expect_true_notches(rim.map(it => at(it.x * 26, it.y * 25))) }
}
