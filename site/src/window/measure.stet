// How far a point is from a straight line, which is what notches and seams are judged by. It's
// worked out in whole numbers, so it's exact, and can be proved.
import ./grid { Point, turn }

part measure_lemmas

// The place that's `part / whole` of the way along a line.
pub data Share { part: Int, whole: Int } where 0 <= part <= whole and whole > 0

// Some place on the line is this near the point, to the nearest millimeter.
pub spec fn is_within(limit: Int, point: Point, from: Point, to: Point) -> Bool {
  opaque

  any at: Share {
    rounds_to_at_most(limit, gap_squared(at, point, from, to), square(at.whole))
  }
}

pub spec fn is_true_distance(millimeters: Int, point: Point, from: Point, to: Point) -> Bool {
  every limit: Int { is_within(limit, point, from, to) == (millimeters <= limit) }
}

// The unit here is `1 / at.whole` of a millimeter.
pub spec fn gap_squared(at: Share, point: Point, from: Point, to: Point) -> Int {
  square((point.x - from.x) * at.whole - (to.x - from.x) * at.part)
    + square((point.y - from.y) * at.whole - (to.y - from.y) * at.part)
}

// The square root of `top / bottom` is less than `limit` and a half.
pub spec fn rounds_to_at_most(limit: Int, top: Int, bottom: Int) -> Bool {
  limit >= 0 and 4 * top < square(2 * limit + 1) * bottom
}

pub spec fn square(n: Int) -> Int { n * n }

// From the point to the nearest place on the line that has these two ends.
pub fn millimeters_off(point: Point, from: Point, to: Point) -> Int {
  claim is_true_distance(result, point, from, to)

  (top, bottom) = least_gap_squared(point, from, to)
  millimeters = nearest_root(top, bottom)
  proof least_gap_rounds_truly(millimeters, top, bottom, point, from, to)
  millimeters
}

// The top and the bottom of a fraction.
fn least_gap_squared(point: Point, from: Point, to: Point) -> (Int, Int) {
  claim is_least_gap(result.0, result.1, point, from, to)

  span = from.distance_squared(to)
  along = (point.x - from.x) * (to.x - from.x) + (point.y - from.y) * (to.y - from.y)
  proof nearest_place(along, span, point, from, to)
  if along <= 0 { return (point.distance_squared(from), 1) }
  if along >= span { return (point.distance_squared(to), 1) }
  (turn(from, to, point) * turn(from, to, point), span)
}

// The whole number that's nearest to the square root of `top / bottom`.
fn nearest_root(top: Int, bottom: Int) -> Int {
  require top >= 0 and bottom > 0
  claim rounds_to_at_most(result, top, bottom) and not rounds_to_at_most(result - 1, top, bottom)

  ((4 * top / bottom).isqrt() + 1) / 2
}
