// A slow model of the rule about necks, which shares no code with necks.stet. It tries the calipers
// on every pair of places round the rim.
import ../window/grid { Point }
import ../window/plane { Vec }
import ./necks { find_neck }

// A place on the rim, with how far round it is.
data Jaw { x: F64, y: F64, way_round: F64 }

// The neck that's reported has to be real, and no neck that the model finds may be thinner.
pub fn expect_true_neck(rim: [Point], tries_per_millimeter: Int) {
  corners = measured(rim)
  var to_beat = 14.5
  if find_neck(rim) is some(neck) {
    (a, b) = (jaw_on(corners, neck.from), jaw_on(corners, neck.to))
    expect lesser_lobe(a, b, corners) > 59.9998 and is_through_glass(a, b, corners)
    expect (span(a, b) - F64(neck.width)).abs() <= 0.5 and neck.width < 15
    to_beat = span(a, b)
  }

  // find_neck edges round a corner that's in the way by steps of 0.02 mm at each jaw.
  expect thinner_than(to_beat - 0.04, corners, tries_per_millimeter) is none
}

fn thinner_than(width: F64, corners: [Jaw], tries_per_millimeter: Int) -> (Jaw, Jaw)? {
  count = (perimeter(corners) * F64(tries_per_millimeter)).to_int_clamped()
  jaws = List
    .filled_by(count, i => jaw_at(corners, (F64(i) + 0.37) / F64(tries_per_millimeter)))
    .sorted_by(jaw => jaw.x)
  for i, a in jaws {
    for b in jaws[i + 1..] {
      if b.x - a.x >= width { break }
      if (b.y - a.y).abs() >= width or lesser_lobe(a, b, corners) < 60.0 - 1e-9 { continue }
      if span(a, b) < width and is_through_glass(a, b, corners) { return (a, b) }
    }
  }

  none
}

// The corners in order, and then the first one again.
fn measured(rim: [Point]) -> List<Jaw> {
  var corners =
    (rim.list() + [rim[0]]).map(it => Jaw { x: F64(it.x), y: F64(it.y), way_round: 0.0 })
  for i in 1..corners.size {
    corners[i].way_round = corners[i - 1].way_round + span(corners[i - 1], corners[i])
  }

  corners
}

fn perimeter(corners: [Jaw]) -> F64 { corners[corners.size - 1].way_round }

fn span(a: Jaw, b: Jaw) -> F64 { (a.x - b.x).hypot(a.y - b.y) }

fn jaw_at(corners: [Jaw], way_round: F64) -> Jaw {
  next = corners.partition_point(corner => corner.way_round <= way_round)
  (a, b) = (corners[next - 1], corners[next])
  share = (way_round - a.way_round) / span(a, b)
  Jaw { x: a.x + (b.x - a.x) * share, y: a.y + (b.y - a.y) * share, way_round }
}

fn jaw_on(corners: [Jaw], place: Vec) -> Jaw {
  jaw = Jaw { x: place.x, y: place.y, way_round: 0.0 }
  corners
      .map(corner => jaw_at(corners, (corner.way_round + span(corner, jaw)) % perimeter(corners)))
      .first_where(on_rim => span(on_rim, jaw) < 1e-9)
    else panic("a jaw isn't on the rim")
}

fn lesser_lobe(a: Jaw, b: Jaw, corners: [Jaw]) -> F64 {
  one_way = (a.way_round - b.way_round).abs()
  min(one_way, perimeter(corners) - one_way)
}

// It crosses no side and lies along none, and the rim goes once round its middle.
fn is_through_glass(a: Jaw, b: Jaw, corners: [Jaw]) -> Bool {
  middle = Jaw { x: (a.x + b.x) / 2.0, y: (a.y + b.y) / 2.0, way_round: 0.0 }
  var radians = 0.0
  for i in 1..corners.size {
    (from, to) = (corners[i - 1], corners[i])
    radians += cross(middle, from, to).atan2(dot(middle, from, to))
    (a_aside, b_aside) = (cross(from, to, a), cross(from, to, b))
    if [a, b].any(jaw => from.way_round <= jaw.way_round <= to.way_round) {
      if (a_aside + b_aside).abs() < 1e-9 { return false }
    } else if cross(a, b, from) * cross(a, b, to) < 0.0 and a_aside * b_aside < 0.0 {
      return false
    }
  }

  radians > 6.0
}

fn cross(origin: Jaw, a: Jaw, b: Jaw) -> F64 {
  (a.x - origin.x) * (b.y - origin.y) - (a.y - origin.y) * (b.x - origin.x)
}

fn dot(origin: Jaw, a: Jaw, b: Jaw) -> F64 {
  (a.x - origin.x) * (b.x - origin.x) + (a.y - origin.y) * (b.y - origin.y)
}
