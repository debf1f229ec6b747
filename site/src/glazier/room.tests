import ../testing/samples { odd_rims, ring }
import ../window/grid { Across, Down }
import ./coins { expect_true_room }

fn room_in(places: [(Across, Down)]) -> Int? { find_cramping(ring(places))?.width }

test "a pane may have as little room as the limit, and no less" {
  expect room_in([(0, 100), (57, 100), (57, 102), (0, 102)]) == 2
  expect room_in([(0, 100), (40, 100), (40, 107), (0, 107)]) == 7
  expect room_in([(0, 100), (40, 100), (40, 108), (0, 108)]) is none
}

test "a bent sliver has most room at its bend" {
  room = find_cramping(ring([(0, 100), (30, 100), (30, 120), (26, 120), (26, 104), (0, 104)]))
  expect room is some(found) and found.width == 5 and found.center.distance(Vec(27.7, 102.3)) < 0.3
}

test "room is rounded to the nearest millimeter, and a half goes up" {
  // These have 7.03, 7.62 and exactly 7.5 mm.
  expect room_in([(0, 0), (12, 0), (0, 12)]) == 7
  expect room_in([(0, 0), (13, 0), (0, 13)]) is none
  expect room_in([(0, 0), (30, 0), (15, 8)]) is none
}

test "the least pane has no room, and a long sliver is measured though it all but rounds up" {
  expect room_in([(0, 0), (480, 1), (479, 1)]) == 0

  // These are 7.501 and 7.499 mm across, all the way along.
  expect room_in([(0, 0), (480, 178), (480, 186), (0, 8)]) is none
  expect room_in([(0, 0), (479, 178), (479, 186), (0, 8)]) == 7
}

test "any pane's circle fits, and none that's wider does" (seed: Int) {
  set_time_limit(2m)
  for rim in odd_rims(seed, 20) + odd_rims(seed, 60) { expect_true_room(rim) }
}
