// A cutter can't follow a deep inward curve: the score runs on, and the glass cracks.
import ../window/grid { Point, turn }
import ../window/measure { millimeters_off }
import ../window/plane { Vec }
import ../window/triangle { Side }
import ./limits { deepest_notch }

// `mouth` is where a ruler would rest across the notch, and `tip` is the corner farthest from it.
pub data Notch { mouth: Side, tip: Point, depth: Int }

// The place on the ruler that the depth is measured from.
pub fn Notch.foot(self) -> Vec { Vec.of(@tip).nearest_on(@mouth.from, @mouth.to) }

pub fn Notch.inward_degrees(self) -> F64 { Vec.of(@tip).minus(@foot()).degrees() }

// A stretch of the rim that leaves the pane's convex hull.
data Bay { mouth: Side, corners: List<Point> }

pub fn find_notches(rim: [Point]) -> List<Notch> { too_deep(bays_of(rim)) }

fn too_deep(bays: [Bay]) -> List<Notch> {
  // Each notch that's reported is over the limit, by the measure that it shows.
  claim every notch in result {
    notch.depth > deepest_notch and notch.depth == depth_of(notch.tip, notch.mouth)
  }

  // No corner of any bay gets past if it's too deep.
  claim if result.is_empty() {
    every bay in bays {
      every corner in bay.corners { depth_of(corner, bay.mouth) <= deepest_notch }
    }
  }

  var notches = List<Notch>()
  for bay in bays {
    tip = bay.corners.max_by(corner => depth_of(corner, bay.mouth)) else continue
    depth = depth_of(tip, bay.mouth)
    if depth > deepest_notch { notches.push(Notch { mouth: bay.mouth, tip, depth }) }
  }

  notches
}

fn depth_of(corner: Point, mouth: Side) -> Int { millimeters_off(corner, mouth.from, mouth.to) }

fn bays_of(rim: [Point]) -> List<Bay> {
  in_order = rim.sorted_by(point => (point.x, point.y))
  hull = Set.of(half_hull(in_order) + half_hull(in_order.reversed()))
  start = rim.find_where(point => hull.has(point)) else return []
  var bays = List<Bay>(), last_on_hull = rim[start], corners = List<Point>()
  for step in 1..=rim.size {
    point = rim[(start + step) % rim.size]
    if hull.has(point) {
      mouth = Side { from: last_on_hull, to: point }
      if not corners.is_empty() { bays.push(Bay { mouth, corners: corners.take() }) }
      last_on_hull = point
    } else {
      corners.push(point)
    }
  }

  bays
}

// Andrew's monotone chain. It keeps points that are in line, so two bays side by side stay two.
fn half_hull(in_order: [Point]) -> List<Point> {
  var chain = List<Point>()
  for point in in_order {
    while chain.size >= 2 and turn(chain[chain.size - 2], chain[chain.size - 1], point) < 0 {
      chain.pop()
    }

    chain.push(point)
  }

  chain
}
