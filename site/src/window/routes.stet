// Finds lead that runs more or less straight from one point to another.
import ./grid { Point, share_a_frame_side }
import ./measure { millimeters_off }
import ./strip { Strip }

// Each joint, with the joints that are one step away from it.
pub type Joints = Map<Point, List<Point>>

pub fn joints_of(strips: [Strip]) -> Joints {
  var neighbors = Map<Point, List<Point>>()
  for strip in strips {
    neighbors.get_or_insert(strip.from, []).push(strip.to)
    neighbors.get_or_insert(strip.to, []).push(strip.from)
  }

  neighbors
}

// A way from one end of the line to the other that's never more than `slack` from it.
pub fn route_along(line: Strip, slack: Int, joints: Joints) -> List<Point>? {
  route_between(
    line.from,
    line.to,
    joints,
    joint => millimeters_off(joint, line.from, line.to) <= slack,
  )
}

pub fn route_between(
  from: Point,
  to: Point,
  joints: Joints,
  may_pass: fn(Point) -> Bool,
) -> List<Point>? {
  var walk: List<Point> = [from], seen = Set.of(walk)
  while walk.last() is some(joint) {
    if joint == to { return walk }
    neighbors = try joints.get(joint)
    match neighbors.first_where(next => may_pass(next) and not seen.has(next)) {
      some(next) => {
        seen.add(next)
        walk.push(next)
      }
      none => walk.pop()
    }
  }

  none
}

// Lets a route go along the frame too, between any of these points that are on it.
pub fn link_along_frame(edit joints: Joints, points: [Point]) {
  on_frame = Set.of(points.filter(point => point.is_on_frame()))
  for from in on_frame {
    for to in on_frame {
      if share_a_frame_side(from, to) { joints.get_or_insert(from, []).push(to) }
    }
  }
}
