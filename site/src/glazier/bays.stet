// Where a pane's rim dips in from a ruler that's laid against it.
import ../window/grid { Point, turn }
import ../window/measure { is_within }
import ../window/triangle { Side }

// A rim's corners in order, and those that a ruler can rest on.
pub data Contour { corners: List<Point>, rests: Set<Point> } where corners.size > 0

// The corners from `start` to `end`, which may go on round past the last.
pub data Bay { start: Int, end: Int }

// A ruler rests on the corners that are on the convex hull.
pub fn Contour.of(rim: [Point]) -> Contour {
  claim result.corners == rim

  in_order = rim.sorted_by(point => (point.x, point.y))
  Contour {
    corners: rim.list(),
    rests: Set.of(half_hull(in_order) + half_hull(in_order.reversed())),
  }
}

// Andrew's monotone chain. It keeps points that are in line, so two bays side by side stay two.
fn half_hull(in_order: [Point]) -> List<Point> {
  var chain = List<Point>()
  for point in in_order {
    while chain.size >= 2 and turn(chain[chain.size - 2], chain[chain.size - 1], point) < 0 {
      chain.pop()
    }

    chain.push(point)
  }

  chain
}

pub fn Contour.corner(self, index: Int) -> Point { @corners[index.floor_mod(@corners.size)] }

pub fn Contour.is_rest(self, index: Int) -> Bool { @rests.has(@corner(index)) }

pub fn Contour.mouth_of(self, bay: Bay) -> Side {
  Side { from: @corner(bay.start), to: @corner(bay.end) }
}

// The ruler rests on both of its ends, and on nothing between them.
pub spec fn is_bay(bay: Bay, contour: Contour) -> Bool {
  0 <= bay.start < contour.corners.size
    and bay.start < bay.end
    and contour.is_rest(bay.start)
    and contour.is_rest(bay.end)
    and every i in bay.start + 1..bay.end { not contour.is_rest(i) }
}

pub spec fn is_no_deeper(depth: Int, bay: Bay, contour: Contour) -> Bool {
  mouth = contour.mouth_of(bay)
  every i in bay.start + 1..bay.end { is_within(depth, contour.corner(i), mouth.from, mouth.to) }
}
