// A colored picture that fills the window, and which of its colors lie under a pane.
import ./glass { Glass }
import ./grid { Point, turn }
import ./panes { Pane }
import ./plane { Vec, area_of, clip }
import ./triangle { Triangle }

// A part of the picture that's all one color. The bounds only make it quicker to search.
pub data Patch { glass: Glass, shape: Pane, bounds: Bounds, triangle_bounds: List<Bounds> }

// A convex scrap of one color.
pub data Scrap { glass: Glass, corners: List<Vec>, area: F64 }

pub data Bounds { least: Point, most: Point }

pub fn Patch.new(glass: Glass, take shape: Pane) -> Patch {
  bounds = Bounds.of(shape.edge.map(side => side.from))
  triangle_bounds = shape.triangles.map(t => Bounds.of([t.a, t.b, t.c]))
  Patch { glass, shape, bounds, triangle_bounds }
}

pub fn scraps_under(pane: Pane, picture: [Patch]) -> List<Scrap> {
  var scraps = List<Scrap>()
  for triangle in pane.triangles {
    bounds = Bounds.of([triangle.a, triangle.b, triangle.c])
    for patch in picture {
      if not bounds.overlaps(patch.bounds) { continue }
      for i, part in patch.shape.triangles {
        if not bounds.overlaps(patch.triangle_bounds[i]) { continue }
        if is_outside(part, triangle) or is_outside(triangle, part) { continue }
        corners = clip(corners_of(part), corners_of(triangle))
        scraps.push(Scrap { glass: patch.glass, area: area_of(corners), corners })
      }
    }
  }

  scraps
}

// Whether one of the other's sides has all of this triangle beyond it.
fn is_outside(triangle: Triangle, other: Triangle) -> Bool {
  is_beyond(triangle, other.a, other.b)
    or is_beyond(triangle, other.b, other.c)
    or is_beyond(triangle, other.c, other.a)
}

fn is_beyond(t: Triangle, from: Point, to: Point) -> Bool {
  turn(from, to, t.a) <= 0 and turn(from, to, t.b) <= 0 and turn(from, to, t.c) <= 0
}

fn corners_of(t: Triangle) -> List<Vec> { [Vec.of(t.a), Vec.of(t.b), Vec.of(t.c)] }

pub fn Bounds.of(points: [Point]) -> Bounds {
  var least = points[0], most = points[0]
  for point in points {
    least = Point { x: min(least.x, point.x), y: min(least.y, point.y) }
    most = Point { x: max(most.x, point.x), y: max(most.y, point.y) }
  }

  Bounds { least, most }
}

fn Bounds.overlaps(self, other: Bounds) -> Bool {
  @least.x < other.most.x
    and other.least.x < @most.x
    and @least.y < other.most.y
    and other.least.y < @most.y
}
