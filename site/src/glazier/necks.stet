// Glass snaps where a thin part joins two larger ones, and a long sliver snaps in the middle.
import ../window/grid { Point }
import ../window/outline { sides_of }
import ../window/plane { Vec, is_inside, nearest_whole }
import ../window/triangle { Side }
import ./limits { least_lobe, thinnest_neck }

// The calipers are tried this often along each side, in millimeters.
const caliper_step = 1.0

// The two jaws of the calipers.
pub data Neck { from: Vec, to: Vec, width: Int }

// A side, with how far round the rim it starts.
data Stretch { side: Side, start: F64 }

// The narrowest neck, if there's any that's too thin.
pub fn find_neck(rim: [Point]) -> Neck? {
  claim if result is some(neck) { neck.width < thinnest_neck }

  var stretches = List<Stretch>(), perimeter = 0.0
  for side in sides_of(rim) {
    stretches.push(Stretch { side, start: perimeter })
    perimeter += side.from.distance(side.to)
  }

  var gaps = List<Neck>()
  for i, here in stretches {
    for j, there in stretches {
      if i != j and are_close(here.side, there.side) {
        gaps.append(gaps_between(here, there, perimeter))
      }
    }
  }

  gaps.retain(gap => gap.width < thinnest_neck)
  gaps.sort_with((a, b) => a.from.distance(a.to) < b.from.distance(b.to))

  // A narrow gap that's outside the pane is some other pane's neck.
  corners = rim.map(Vec.of)
  gaps.first_where(gap => is_inside(gap.from.toward(gap.to, 0.5), corners))
}

// The gaps from one side to another that have a real piece both ways round.
fn gaps_between(here: Stretch, there: Stretch, perimeter: F64) -> List<Neck> {
  var gaps = List<Neck>()
  length = here.side.from.distance(here.side.to)
  steps = (length / caliper_step).ceil().to_int_clamped()
  for step in 0..=steps {
    from = Vec.of(here.side.from).toward(Vec.of(here.side.to), F64(step) / F64(steps))
    to = from.nearest_on(there.side.from, there.side.to)
    one_way = (there.way_round_to(to) - here.way_round_to(from)).abs()
    has_two_lobes = min(one_way, perimeter - one_way) >= F64(least_lobe)
    if has_two_lobes and is_on_glass_side(to, here.side) and is_on_glass_side(from, there.side) {
      gaps.push(Neck { from, to, width: nearest_whole(from.distance(to)) })
    }
  }

  gaps
}

fn Stretch.way_round_to(self, place: Vec) -> F64 { @start + place.distance(Vec.of(@side.from)) }

fn is_on_glass_side(place: Vec, side: Side) -> Bool {
  place.offset(Vec.of(side.from), Vec.of(side.to)) > 0.001
}

// A quick test that rules out most pairs of sides.
fn are_close(a: Side, b: Side) -> Bool { not is_well_before(a, b) and not is_well_before(b, a) }

fn is_well_before(a: Side, b: Side) -> Bool {
  max(a.from.x, a.to.x) + thinnest_neck <= min(b.from.x, b.to.x)
    or max(a.from.y, a.to.y) + thinnest_neck <= min(b.from.y, b.to.y)
}
