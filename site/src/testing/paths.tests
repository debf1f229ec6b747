// Reads back the SVG paths that the page draws.

// The corners in a path such as "M0 0L10 0Z".
pub fn corners(path: Str) -> List<(F64, F64)> {
  path.replace("M", "").replace("Z", "").split('L').list().filter_map(corner => {
    (x, some(y)) = corner.cut(' ') else return none
    (try x.to_float(), try y.to_float())
  })
}

// The corners of each part of a path such as "M0 0L10 0M0 5L10 5".
pub fn subpaths(path: Str) -> List<List<(F64, F64)>> { path.split('M').list()[1..].map(corners) }

// The area that a path encloses, in all its parts. A part that runs counterclockwise is a hole.
pub fn enclosed_area(path: Str) -> F64 {
  var area = 0.0
  for ring in subpaths(path) {
    for i, (x, y) in ring {
      (next_x, next_y) = ring[(i + 1) % ring.size]
      area += (x * next_y - next_x * y) / 2.0
    }
  }

  area
}
