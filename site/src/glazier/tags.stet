// Places each finding's tag beside its mark, where it hides no mark and no other tag.
import ../window/grid { window_height, window_width }
import ../window/plane { Vec, center_of }
import ./findings { Fault, Finding }

// A tag is a bar with round ends. These are its measures on a phone, where it's largest.
const tag_radius = 10.0
const half_bar = 18.75

// A tag stays this far from the middle of a dot.
const dot_clearance = 6.0

// The millimeters from a pin to its tag, and the degrees off the best way, in the order they're
// tried.
const standoffs = [7.0, 14.0, 22.0, 32.0, 44.0]
const swings = [0.0, 30.0, -30.0, 60.0, -60.0, 90.0, -90.0, 120.0, -120.0, 150.0, -150.0, 180.0]

// The place on a mark that its tag belongs to, and the best way for the tag to stand off from it.
data Pin { place: Vec, degrees: F64 = -90.0 }

// Where there's no room for them all, it's better for a tag to cover another tag than a mark.
pub fn tag_places(findings: [Finding]) -> List<Vec> {
  pins = findings.map(finding => pin_of(finding.fault))
  other_jaws =
    findings.filter_map(it => if it.fault is :flawed(_, :neck(neck)) { neck.from } else { none })
  marks = pins.map(pin => pin.place) + other_jaws
  var placed = List<Vec>()
  for pin in pins {
    tries = places_round(pin)
    clear = tries.filter(tag => marks.all(mark => not hides(tag, mark)))
    free = clear.first_where(tag => placed.all(other => not overlap(tag, other)))
    placed.push(free else clear.first() else tries[0])
  }

  placed
}

fn pin_of(fault: Fault) -> Pin {
  match fault {
    :flawed(_, :mixed(coloring)) => {
      largest = coloring.strays.max_by(scrap => scrap.area) else panic("a mixed pane has strays")
      Pin { place: center_of(largest.corners) }
    }
    :flawed(_, :notch(notch)) => Pin { place: Vec.of(notch.tip), degrees: notch.inward_degrees() }
    :flawed(_, :hole(ring)) => Pin {
      place: Vec.of(ring.min_by(it => it.y) else panic("a hole has corners")),
    }
    :flawed(_, :slit(sides)) => Pin {
      place: Vec.of(sides[0].from).toward(Vec.of(sides[0].to), 0.5),
    }
    :flawed(_, :neck(neck)) => Pin { place: neck.to, degrees: neck.to.minus(neck.from).degrees() }
    :flawed(_, :cramped(room)) => Pin { place: room.center }
    :folds(seam) => Pin { place: Vec.of(seam.fold.from).toward(Vec.of(seam.fold.to), 0.25) }
  }
}

// A tag is wider than it's tall, so it has to step farther sideways than up or down.
fn places_round(pin: Pin) -> List<Vec> {
  standoffs.flat_map(standoff => swings.map(swing => {
    heading = Vec.heading(pin.degrees + swing)
    sideways = Vec(half_bar * (2.0 * heading.x).clamp(-1.0, 1.0), 0.0)
    inside_frame(pin.place.plus(heading.times(tag_radius + standoff)).plus(sideways))
  }))
}

fn inside_frame(place: Vec) -> Vec {
  Vec(place.x.clamp(10.0, F64(window_width - 10)), place.y.clamp(0.0, F64(window_height)))
}

fn hides(tag: Vec, mark: Vec) -> Bool {
  distance_from_bar(mark.minus(tag), half_bar) < tag_radius + dot_clearance
}

fn overlap(a: Vec, b: Vec) -> Bool {
  distance_from_bar(a.minus(b), 2.0 * half_bar) <= 2.0 * tag_radius
}

// The bar is level, and has its middle at the origin.
fn distance_from_bar(place: Vec, half_length: F64) -> F64 {
  place.distance(Vec(place.x.clamp(-half_length, half_length), 0.0))
}
