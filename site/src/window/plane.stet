// Geometry off the grid, for measuring and drawing. The unit is still the millimeter.
import ./grid { Point, window_height, window_width }

pub data Vec { x: F64, y: F64 }

pub fn Vec.new(x: F64, y: F64) -> Vec { Vec { x, y } }

pub fn Vec.of(point: Point) -> Vec { Vec(F64(point.x), F64(point.y)) }

// A unit vector. 0 degrees is to the right, and 90 is down.
pub fn Vec.heading(degrees: F64) -> Vec {
  Vec(degrees.to_radians().cos(), degrees.to_radians().sin())
}

// The nearest point of the window's grid.
pub fn Vec.rounded(self) -> Point {
  Point {
    x: @x.round().to_int_clamped(0, window_width),
    y: @y.round().to_int_clamped(0, window_height),
  }
}

pub fn Vec.plus(self, other: Vec) -> Vec { Vec(@x + other.x, @y + other.y) }
pub fn Vec.minus(self, other: Vec) -> Vec { Vec(@x - other.x, @y - other.y) }
pub fn Vec.times(self, factor: F64) -> Vec { Vec(@x * factor, @y * factor) }
pub fn Vec.dot(self, other: Vec) -> F64 { @x * other.x + @y * other.y }
pub fn Vec.distance(self, other: Vec) -> F64 { @minus(other).dot(@minus(other)).sqrt() }
pub fn Vec.degrees(self) -> F64 { @y.atan2(@x).to_degrees() }

// The place that's this share of the way to the other.
pub fn Vec.toward(self, other: Vec, share: F64) -> Vec {
  Vec(@x + (other.x - @x) * share, @y + (other.y - @y) * share)
}

// The nearest place on the line that has these two ends.
pub fn Vec.nearest_on(self, from: Point, to: Point) -> Vec {
  (start, end) = (Vec.of(from), Vec.of(to))
  share = @minus(start).dot(end.minus(start)) / F64(from.distance_squared(to))
  start.toward(end, share.clamp(0.0, 1.0))
}

pub fn Vec.distance_to_line(self, from: Point, to: Point) -> F64 {
  @distance(@nearest_on(from, to))
}

// This is positive on your right as you go from one place to the other.
pub fn Vec.offset(self, from: Vec, to: Vec) -> F64 {
  (to.x - from.x) * (@y - from.y) - (to.y - from.y) * (@x - from.x)
}

pub fn nearest_whole(amount: F64) -> Int { amount.round().to_int_clamped() }

pub fn is_inside(place: Vec, polygon: [Vec]) -> Bool {
  var is_odd = false
  for i, from in polygon {
    to = polygon[(i + 1) % polygon.size]
    is_level = (from.y <= place.y) != (to.y <= place.y)
    if is_level and (place.offset(from, to) > 0.0) == (from.y < to.y) { is_odd = not is_odd }
  }

  is_odd
}

pub fn center_of(places: [Vec]) -> Vec {
  Vec(places.sum(place => place.x), places.sum(place => place.y)).times(1.0 / F64(places.size))
}

pub fn area_of(polygon: [Vec]) -> F64 {
  var doubled = 0.0
  for i in 2..polygon.size { doubled += polygon[i].offset(polygon[0], polygon[i - 1]) }
  doubled.abs() / 2.0
}

// The part of a polygon that's inside a convex, clockwise one, by Sutherland and Hodgman's method.
pub fn clip(polygon: [Vec], convex: [Vec]) -> List<Vec> {
  var kept = polygon.list()
  for i, from in convex {
    to = convex[(i + 1) % convex.size]
    kept = part_where(kept, place => place.offset(from, to))
  }

  kept
}

// The part of a polygon where the measure isn't negative. It has to change evenly along any line.
pub fn part_where(polygon: [Vec], measure: fn(Vec) -> F64) -> List<Vec> {
  var kept = List<Vec>()
  for i, corner in polygon {
    next = polygon[(i + 1) % polygon.size]
    (here, there) = (measure(corner), measure(next))
    if here >= 0.0 { kept.push(corner) }
    if here * there < 0.0 { kept.push(corner.toward(next, here / (here - there))) }
  }

  kept
}
