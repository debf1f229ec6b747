// Finds lead that runs more or less straight from one point to another.
import ./grid { Point, share_a_frame_side }
import ./measure { is_within, millimeters_off }
import ./strip { Strip, joins }

// Each joint, with the joints that are one step away from it.
pub type Joints = Map<Point, List<Point>>

pub spec fn is_linked(a: Point, b: Point, joints: Joints) -> Bool {
  joints.get(a) is some(neighbors) and neighbors.has(b)
}

pub spec fn has_links_of(strips: [Strip], joints: Joints) -> Bool {
  every a: Point {
    every b: Point {
      is_linked(a, b, joints) == any strip in strips { joins(strip, a, b) }
    }
  }
}

pub fn joints_of(strips: [Strip]) -> Joints {
  claim has_links_of(strips, result)

  var neighbors = Map<Point, List<Point>>()
  for at, strip in strips {
    invariant has_links_of(strips[..at], neighbors)

    link(edit neighbors, strip.from, strip.to)
    link(edit neighbors, strip.to, strip.from)
  }

  neighbors
}

fn link(edit joints: Joints, from: Point, to: Point) {
  claim every a: Point {
    every b: Point {
      is_linked(a, b, joints) == (is_linked(a, b, old joints) or (a == from and b == to))
    }
  }

  joints.get_or_insert(from, []).push(to)
}

// A way from one end of the line to the other that's never more than `slack` from it.
pub fn route_along(line: Strip, slack: Int, joints: Joints) -> List<Point>? {
  claim if result is some(route) {
    runs_along(route, line, slack, joints)
  } else {
    every route: List<Point> { not runs_along(route, line, slack, joints) }
  }

  route_between(line.from, line.to, joints, it => millimeters_off(it, line.from, line.to) <= slack)
}

pub spec fn runs_along(route: [Point], line: Strip, slack: Int, joints: Joints) -> Bool {
  is_route(route, line.from, line.to, joints)
    and every i in 1..route.size { is_within(slack, route[i], line.from, line.to) }
}

pub spec fn is_route(route: [Point], from: Point, to: Point, joints: Joints) -> Bool {
  route.size > 0
    and route[0] == from
    and route[route.size - 1] == to
    and every i in 1..route.size { is_linked(route[i - 1], route[i], joints) }
}

pub fn route_between(
  from: Point,
  to: Point,
  joints: Joints,
  may_pass: fn(Point) -> Bool,
) -> List<Point>? {
  claim if result is some(route) {
    is_route(route, from, to, joints) and every i in 1..route.size { may_pass(route[i]) }
  }

  claim if result is none {
    every route: List<Point> {
      not (is_route(route, from, to, joints) and every i in 1..route.size { may_pass(route[i]) })
    }
  }

  var walk: List<Point> = [from], seen = Set.of(walk)
  spec var dead_ends = List<Point>()
  while walk.last() is some(joint) {
    invariant seen.has(from) and (walk.is_empty() or walk[0] == from)
    invariant every i in 1..walk.size {
      is_linked(walk[i - 1], walk[i], joints) and may_pass(walk[i])
    }

    invariant every a: Point {
      if seen.has(a) { walk.has(a) or dead_ends.has(a) }
    }

    invariant every a in dead_ends {
      a != to and every b: Point {
        if is_linked(a, b, joints) and may_pass(b) { seen.has(b) }
      }
    }

    if joint == to { return walk }
    match joints.get(joint)?.first_where(next => may_pass(next) and not seen.has(next)) {
      some(next) => {
        seen.add(next)
        walk.push(next)
      }
      none => {
        spec dead_ends += [joint]
        walk.pop()
      }
    }
  }

  // No route can get out of the dead ends.
  prove every route: List<Point> {
    if is_route(route, from, to, joints) and every i in 1..route.size { may_pass(route[i]) } {
      dead_ends.has(to)
    }
  } by {
    prove every i in 0..route.size { dead_ends.has(route[i]) }
  }

  none
}

// Lets a route go along the frame too, between any of these points that are on it.
pub fn link_along_frame(edit joints: Joints, points: [Point]) {
  on_frame = Set.of(points.filter(point => point.is_on_frame()))
  for from in on_frame {
    for to in on_frame {
      if share_a_frame_side(from, to) { link(edit joints, from, to) }
    }
  }
}
