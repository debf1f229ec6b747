import ../testing/samples { odd_rims, ring }
import ./calipers { expect_true_neck }

fn hourglass(waist: Int) -> List<Point> {
  ring([(0, 0), (100, 0), (40 + waist, 100), (100, 200), (0, 200), (40, 100)])
}

test "a waist may be as thin as the limit, and no thinner" {
  expect find_neck(hourglass(15)) is none
  expect find_neck(hourglass(14))?.width == 14
}

test "the calipers go on the narrowest place, wherever the rim starts" {
  var rim = hourglass(6)
  rim.rotate_left(each(0..6))
  neck = find_neck(rim) else panic("no neck")
  expect neck.width == 6 and neck.from.toward(neck.to, 0.5).distance(Vec(43.0, 100.0)) < 2.0
}

test "a corner that comes close to the middle of a side makes a neck" {
  expect find_neck(ring([(0, 0), (101, 41), (200, 0), (200, 50), (0, 50)]))?.width == 9
}

test "a long sliver is all neck, but a small chip can be cut" {
  expect find_neck(ring([(0, 0), (200, 0), (200, 10), (0, 10)]))?.width == 10
  expect find_neck(ring([(0, 0), (40, 0), (40, 10), (0, 10)])) is none
}

test "an ordinary corner isn't a neck, but a needle is" {
  expect find_neck(ring([(0, 0), (200, 0), (200, 120)])) is none
  expect find_neck(ring([(0, 0), (200, 0), (200, 40)]))?.width == 6
}

test "a narrow gap outside the pane isn't its neck" {
  slotted = ring([(0, 0), (50, 0), (50, 100), (55, 100), (55, 0), (99, 0), (99, 150), (0, 150)])
  expect find_neck(slotted) is none
}

test "a neck is found where the calipers have to slant to leave enough edge each way round" {
  expect find_neck(ring([(243, 125), (189, 125), (184, 119)]))?.width == 3
  expect find_neck(ring([(239, 229), (239, 233), (199, 193), (200, 189)]))?.width == 3
}

test "a pane has a neck only if it has twice the least edge" {
  expect find_neck(ring([(0, 0), (50, 0), (50, 10), (0, 10)]))?.width == 10
  expect find_neck(ring([(0, 0), (50, 0), (49, 10), (0, 10)])) is none

  // This one has 119.9991 mm.
  expect_true_neck(ring([(0, 34), (38, 3), (25, 19), (15, 29), (21, 26), (16, 38)]), 3)
}

test "a point is a neck if it's sharper than 28 degrees" {
  // These are 27.7 and 28.1 degrees, so they're 14.4 and 14.6 mm across at 30 mm from the tip.
  expect find_neck(ring([(0, 0), (200, 0), (200, 105)]))?.width == 14
  expect find_neck(ring([(0, 0), (200, 0), (200, 107)])) is none
}

test "a forked point is measured through the glass, and not across its slot" {
  // It's 8 mm across the tips, and 12 mm at the bottom of the slot.
  forked = ring([(20, 0), (24, 20), (28, 0), (48, 200), (0, 200)])
  neck = find_neck(forked) else panic("no neck")
  expect neck.width == 12 and neck.from.toward(neck.to, 0.5).distance(Vec(24.0, 20.0)) < 0.2
}

test "edge that the calipers would lie flat along doesn't count toward a piece" {
  // The spike has 54 mm of edge, and stands on a straight side.
  expect find_neck(ring([(0, 40), (47, 40), (50, 13), (53, 40), (99, 40), (99, 99), (0, 99)]))
    is none
  for rim in odd_rims(-9256504317316, 120) { expect_true_neck(rim, 3) }
}

test "any pane's neck is real, and is its thinnest" (seed: Int) {
  set_time_limit(2m)
  for rim in odd_rims(seed, 45) + odd_rims(seed, 120) { expect_true_neck(rim, 3) }
}

type Short = Int where 1 <= it <= 6

test "the same goes for any forked point" (tines: [Short; 4], slot: Short, flare: Short) {
  set_time_limit(2m)
  [left, right, left_back, right_back] = tines
  fork = ring([(99 - left, left_back), (99, 3 + 4 * slot), (99 + right, right_back)])
  expect_true_neck(fork + ring([(106 + 4 * flare, 90), (92 - 4 * flare, 90)]), 3)
}
