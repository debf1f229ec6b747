// What it means for triangles to cover the window exactly. Nothing here runs: it's for the prover.
import ./grid { Point, turn, window_height, window_width }
import ./triangle { Triangle }

// The place (x / scale, y / scale), which may be off the grid, or outside the window.
pub data Spot { x: Int, y: Int, scale: Int } where scale > 0

pub spec fn is_in_window(spot: Spot) -> Bool {
  0 <= spot.x < window_width * spot.scale and 0 <= spot.y < window_height * spot.scale
}

// This is positive if the spot is on your right as you go from one point to the other.
pub spec fn offset(from: Point, to: Point, spot: Spot) -> Int {
  (to.x - from.x) * (spot.y - from.y * spot.scale)
    - (to.y - from.y) * (spot.x - from.x * spot.scale)
}

// The spot is in the triangle, or on its edge.
pub spec fn touches(t: Triangle, spot: Spot) -> Bool {
  offset(t.a, t.b, spot) >= 0 and offset(t.b, t.c, spot) >= 0 and offset(t.c, t.a, spot) >= 0
}

// The spot is in the triangle, and not on its edge.
pub spec fn surrounds(t: Triangle, spot: Spot) -> Bool {
  offset(t.a, t.b, spot) > 0 and offset(t.b, t.c, spot) > 0 and offset(t.c, t.a, spot) > 0
}

// Look to the right from the spot. This is 1 if the line passes you going down, and -1 going up.
pub spec fn passing(from: Point, to: Point, spot: Spot) -> Int {
  going_down(from, to, spot) - going_down(to, from, spot)
}

pub spec fn going_down(from: Point, to: Point, spot: Spot) -> Int {
  is_level = from.y * spot.scale <= spot.y < to.y * spot.scale
  if is_level and offset(from, to, spot) > 0 { 1 } else { 0 }
}

pub spec fn winding(a: Point, b: Point, c: Point, spot: Spot) -> Int {
  passing(a, b, spot) + passing(b, c, spot) + passing(c, a, spot)
}

// How many layers of glass the triangles put over a spot. A spot on a side that two triangles share
// counts for just one of them.
pub spec fn layers(triangles: [Triangle], spot: Spot) -> Int {
  triangles.sum(t => winding(t.a, t.b, t.c, spot))
}

// `layers` deserves its name: it counts glass where the triangles are, and nowhere else.
pub spec fn is_counted_fairly(triangles: [Triangle], spot: Spot) -> Bool {
  layers(triangles, spot) >= (if triangles.any(t => surrounds(t, spot)) { 1 } else { 0 })
    and (layers(triangles, spot) == 0 or triangles.any(t => touches(t, spot)))
}

pub proof fn triangles_are_counted_fairly(triangles: [Triangle], spot: Spot) {
  claim is_counted_fairly(triangles, spot)

  if triangles.last() is some(last) {
    a_triangle_is_one_layer(last, spot)
    triangles_are_counted_fairly(triangles[..triangles.size - 1], spot)
  }
}

proof fn a_triangle_is_one_layer(t: Triangle, spot: Spot) {
  claim 0 <= winding(t.a, t.b, t.c, spot) <= 1
  claim if surrounds(t, spot) { winding(t.a, t.b, t.c, spot) == 1 }
  claim if not touches(t, spot) { winding(t.a, t.b, t.c, spot) == 0 }

  winding_by_lone_corner(t.a, t.b, t.c, spot)
  winding_by_lone_corner(t.b, t.c, t.a, spot)
  winding_by_lone_corner(t.c, t.a, t.b, spot)
}

pub proof fn a_flat_triangle_covers_nothing(a: Point, b: Point, c: Point, spot: Spot) {
  claim if turn(a, b, c) == 0 { winding(a, b, c, spot) == 0 }

  if turn(a, b, c) == 0 {
    winding_by_lone_corner(a, b, c, spot)
    winding_by_lone_corner(b, c, a, spot)
    winding_by_lone_corner(c, a, b, spot)
  }
}

// How far below the spot a point is.
spec fn drop_to(point: Point, spot: Spot) -> Int { point.y * spot.scale - spot.y }

// A level line through the spot either misses a triangle, or has one corner alone on one side of
// it. This covers a miss, and the case where the lone corner is `a`.
proof fn winding_by_lone_corner(a: Point, b: Point, c: Point, spot: Spot) {
  require turn(a, b, c) >= 0

  spec ab = offset(a, b, spot)
  spec bc = offset(b, c, spot)
  spec ca = offset(c, a, spot)
  spec count = winding(a, b, c, spot)
  claim if (drop_to(b, spot) > 0) == (drop_to(c, spot) > 0) {
    (count == 1 and ab >= 0 and bc >= 0 and ca >= 0 and turn(a, b, c) > 0)
      or (count == 0 and not (ab > 0 and bc > 0 and ca > 0))
  }

  // The spot is the average of the corners, each weighted by its offset from the opposite side.
  prove ab + bc + ca == turn(a, b, c) * spot.scale
  balanced_weights(bc, ca, ab, drop_to(a, spot), drop_to(b, spot), drop_to(c, spot))
}

// What follows for three weights, p, q and r, if they balance at the distances x, y and z.
proof fn balanced_weights(p: Int, q: Int, r: Int, x: Int, y: Int, z: Int) {
  require p * x + q * y + r * z == 0 and p + q + r >= 0
  claim if x <= 0 and y > 0 and z > 0 {
    not (r <= 0 and q < 0) and if r > 0 and q >= 0 { p >= 0 }
  }

  claim if x > 0 and y <= 0 and z <= 0 {
    not (q <= 0 and r < 0) and if q > 0 and r >= 0 { p >= 0 }
  }

  claim if p > 0 and q > 0 and r > 0 {
    (x <= 0 or y <= 0 or z <= 0) and (x > 0 or y > 0 or z > 0 or (x == 0 and y == 0))
  }
}
