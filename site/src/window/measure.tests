import ../testing/samples { at }
import ./grid { Across, Down }
import ./plane { Vec, nearest_whole }

fn off_a_slope(x: Across, y: Down) -> Int { millimeters_off(at(x, y), at(10, 10), at(90, 70)) }

test off_a_slope {
  50, 40 => 0
  44, 48 => 10
  50, 43 => 2
  50, 42 => 2
  7, 6   => 5
  95, 82 => 13
}

// The marks are drawn with floats, and labeled with this.
test "it agrees with the distance that's drawn" (point: Point, from: Point, to: Point) {
  if from == to { return }
  expect millimeters_off(point, from, to) == nearest_whole(Vec.of(point).distance_to_line(from, to))
}
