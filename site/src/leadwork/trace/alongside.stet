// Tells lead that runs along a border from lead that crosses it, ends on it or leaves it.
import ../../window/plane { Vec }
import ../../window/strip { Strip, strips_through }
import ../nearness { is_near, most_nudge }

// Lead that goes on out of a border's reach has to be beside it for this many millimeters, and to
// slant from it by no more than this.
const shortest_run = 20.0
const steepest_slant = 0.05

// Part of a strip, and a leg of a border that's within 3 mm of all of it. That's the nearest leg
// that has no lead of its own, if there's any.
data Part { from: Vec, to: Vec, leg: Strip? }

// `along` has the parts of a strip that run along a traced border, and `rest` has the others.
pub data Division { along: List<Strip> = [], rest: List<Strip> = [] }

// `traced` has the legs of the `borders` that are being traced, and `leaded` those that have lead
// of their own.
pub fn divided(strip: Strip, borders: [Strip], traced: Set<Strip>, leaded: Set<Strip>) -> Division {
  parts = parts_of(strip, borders.filter(leg => may_be_near(leg, strip)), leaded)
  var moves = List<Bool>()
  for run in parts.chunks_by(part => part.leg is none) {
    stands_in =
      run.size == parts.size and run.any(it => it.leg is some(leg) and not leaded.has(leg))
    is_along = stands_in or is_long_and_parallel(run)
    for part in run {
      moves.push(is_along and part.leg is some(leg) and traced.has(leg))
    }
  }

  var division = Division {}, start = strip.from
  for i, part in parts {
    if moves.get(i + 1) == moves[i] { continue }
    edit side = if moves[i] { division.along } else { division.rest }
    side.append(strips_through([start, part.to.rounded()]))
    start = part.to.rounded()
  }

  division
}

// The strip is divided beside each joint of the borders.
fn parts_of(strip: Strip, legs: [Strip], leaded: Set<Strip>) -> List<Part> {
  var places: List<Vec> = [Vec.of(strip.from), Vec.of(strip.to)]
  for joint in legs.flat_map(leg => [Vec.of(leg.from), Vec.of(leg.to)]) {
    foot = joint.nearest_on(strip.from, strip.to)
    if is_near(foot.distance(joint)) and places.all(it => it.distance(foot) > 0.001) {
      places.push(foot)
    }
  }

  places.sort_by(place => place.distance(Vec.of(strip.from)))
  List.filled_by(places.size - 1, i => {
    (from, to) = (places[i], places[i + 1])
    beside = legs.filter(leg => is_near(gap(from, leg)) and is_near(gap(to, leg)))
    Part { from, to, leg: beside.min_by(leg => (leaded.has(leg), gap(from, leg) + gap(to, leg))) }
  })
}

fn is_long_and_parallel(run: [Part]) -> Bool {
  (first, last) = (run[0], run[run.size - 1])
  (some(first_leg), some(last_leg)) = (first.leg, last.leg) else return false
  (start, end) = (
    first.from.nearest_on(first_leg.from, first_leg.to),
    last.to.nearest_on(last_leg.from, last_leg.to),
  )

  length = first.from.distance(last.to)
  ahead = end.minus(start).dot(last.to.minus(first.from)) / length
  aside = (end.offset(first.from, last.to) - start.offset(first.from, last.to)).abs() / length
  length >= shortest_run and aside <= steepest_slant * ahead
}

fn gap(place: Vec, leg: Strip) -> F64 { place.distance_to_line(leg.from, leg.to) }

// A quick test that rules out most legs.
fn may_be_near(a: Strip, b: Strip) -> Bool { not is_well_before(a, b) and not is_well_before(b, a) }

fn is_well_before(a: Strip, b: Strip) -> Bool {
  a.to.x + most_nudge < b.from.x or max(a.from.y, a.to.y) + most_nudge < min(b.from.y, b.to.y)
}
