// Works out what someone meant to point at. `reach` is how far off they may be, in millimeters.
import ../window/grid { Point, frame_corners }
import ../window/leading { Leading }
import ../window/outline { sides_of }
import ../window/plane { Vec }
import ../window/strip { Strip }

// Lead that turns by more than this has a sharp corner, however long its two strips are.
const sharp_turn_degrees = 43.0

// A place that attracts the pointer. `pull` is a head start, as a share of the reach.
data Magnet { place: Vec, pull: F64 }

// Lead and the frame come first, since a line has to end on them. Then come the pattern's borders.
pub fn snap(place: Vec, reach: F64, leading: Leading, borders: Leading) -> Point {
  on_lead = strongest(place, reach, magnets_on(leading, place, reach) + magnets_on_frame(place))
  (on_lead else strongest(place, reach, magnets_on(borders, place, reach)) else place).rounded()
}

pub fn snap_to_lead(place: Vec, reach: F64, leading: Leading) -> Point? {
  strongest(place, reach, magnets_on(leading, place, reach))?.rounded()
}

fn strongest(place: Vec, reach: F64, magnets: [Magnet]) -> Vec? {
  in_reach = magnets.filter(magnet => magnet.place.distance(place) <= reach)
  in_reach.min_by(magnet => magnet.place.distance(place) - magnet.pull * reach)?.place
}

fn magnets_on(leading: Leading, place: Vec, reach: F64) -> List<Magnet> {
  nearby = leading.only(strip => place.distance_to_line(strip.from, strip.to) <= reach)
  nearby.strips.map(strip => Magnet { place: place.nearest_on(strip.from, strip.to), pull: 0.0 })
    + nearby.joints().map((joint, neighbors) => {
      Magnet { place: Vec.of(joint), pull: if stands_out(joint, neighbors) { 0.8 } else { 0.15 } }
    })
}

// A fork, a loose end or a sharp corner, and not just one of the many joints that make a curve. A
// joint on the frame is a fork too.
fn stands_out(joint: Point, neighbors: [Point]) -> Bool {
  [before, after] = neighbors else return true
  (coming, going) = (Vec.of(joint).minus(Vec.of(before)), Vec.of(after).minus(Vec.of(joint)))
  cosine = coming.dot(going) / (before.distance(joint) * joint.distance(after))
  joint.is_on_frame() or cosine < sharp_turn_degrees.to_radians().cos()
}

fn magnets_on_frame(place: Vec) -> List<Magnet> {
  sides_of(frame_corners)
    .map(side => Magnet { place: place.nearest_on(side.from, side.to), pull: 0.0 })
}

// At a joint it's the shortest strip, since that one is the hardest to pick anywhere else.
pub fn strip_near(place: Vec, reach: F64, leading: Leading) -> Strip? {
  nearest = try leading.strips.min_by(
    strip => (place.distance_to_line(strip.from, strip.to), strip.length())
  )
  if place.distance_to_line(nearest.from, nearest.to) <= reach { nearest } else { none }
}
