// Puts a pane's edge in order.
import ./grid { Point, turn }
import ./panes { Pane }
import ./plane { Vec }
import ./triangle { Side }

// `rim` runs clockwise round the outside. A slit is lead that has this pane on both of its sides.
pub data Outline { rim: List<Point>, holes: List<List<Point>>, slits: List<Side> }

pub fn Outline.of(pane: Pane) -> Outline {
  claim every side: Side {
    result.slits.has(side)
      == (pane.edge.has(side) and pane.edge.has(side.reversed()) and side.from.is_before(side.to))
  }

  ids = Set.of(pane.edge.map(side => side.id()))
  rings = rings_of(pane.edge.filter(side => not ids.has(side.reversed().id())))
  Outline {
    rim: rings.first_where(ring => is_clockwise(ring)) else panic("a pane has no rim"),
    holes: rings.filter(ring => not is_clockwise(ring)),
    slits: pane.edge.filter(side => ids.has(side.reversed().id()) and side.from.is_before(side.to)),
  }
}

pub fn sides_of(ring: [Point]) -> List<Side> {
  List.filled_by(ring.size, i => Side { from: ring[i], to: ring[(i + 1) % ring.size] })
}

fn is_clockwise(ring: [Point]) -> Bool {
  sides_of(ring).sum(side => turn(ring[0], side.from, side.to)) > 0
}

// Walks along the sides, and closes a ring whenever it comes to a point that it has passed. So a
// hole that touches the rim at a corner still comes out as a hole.
fn rings_of(sides: [Side]) -> List<List<Point>> {
  var exits = sides.group_by(side => side.from), rings = List<List<Point>>()
  for first in sides {
    var walk: List<Point> = [first.from]
    while exits[walk[walk.size - 1]].pop() is some(side) {
      if walk.find(side.to) is some(passed) { rings.push(walk.split_off(passed)) }
      walk.push(side.to)
    }
  }

  rings
}

// Where a straight line from inside a pane, or from its edge, next comes to that edge.
pub fn cast_ray(from: Vec, degrees: F64, edge: [Side]) -> (Side, Vec)? {
  heading = Vec.heading(degrees)
  ahead = from.plus(heading)
  hits = edge.filter_map(side => {
    (start, end) = (Vec.of(side.from), Vec.of(side.to))
    (before, after) = (start.offset(from, ahead), end.offset(from, ahead))
    if (before > 0.0) == (after > 0.0) { return none }
    hit = start.toward(end, before / (before - after))
    if hit.minus(from).dot(heading) > 0.01 { some((side, hit)) } else { none }
  })

  hits.min_by(((_, hit)) => hit.distance(from))
}
