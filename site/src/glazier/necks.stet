// Glass snaps where a thin part joins two larger ones, and a long sliver snaps in the middle.
import ../window/grid { Point }
import ../window/outline { sides_of }
import ../window/plane { Vec, nearest_whole, part_where }
import ../window/triangle { Side }
import ./limits { least_lobe, thinnest_neck }

// The calipers stay this many millimeters clear of a corner, and of lying flat along a side, so
// that there's never a doubt about whether they're in the glass.
const clearance = 0.0001

// Where some other part of the rim is in their way, they're edged round it to within this.
const finest_step = 0.02

// The two jaws of the calipers.
pub data Neck { from: Vec, to: Vec, width: Int }

// Part of a side. The numbers say how far round the rim the side begins, and this part of it.
data Stretch { side: Side, side_start: F64, start: F64, end: F64 }

// The narrowest place between two stretches. `here` comes first, on the way round.
data Gap { here: Stretch, there: Stretch, from: Vec, to: Vec }

// The narrowest neck, if there's any that's too thin. A neck is a straight line through the glass,
// at any slant, that has a real piece both ways round.
pub fn find_neck(rim: [Point]) -> Neck? {
  claim if result is some(neck) {
    neck.width < thinnest_neck and neck.width == nearest_whole(neck.from.distance(neck.to))
  }

  gap = try narrowest_gap(sides_of(rim))
  if gap.width() >= thinnest_neck { return none }
  Neck { from: gap.from, to: gap.to, width: gap.width() }
}

fn narrowest_gap(sides: [Side]) -> Gap? {
  var stretches = List<Stretch>(), perimeter = 0.0
  for side in sides {
    end = perimeter + side.from.distance(side.to)
    stretches.push(Stretch { side, side_start: perimeter, start: perimeter, end })
    perimeter = end
  }

  var gaps = Heap<Gap>()
  for i, here in stretches {
    for there in stretches[i + 1..] {
      if thin_gap(here, there, perimeter) is some(gap) { gaps.push(gap, is_narrower) }
    }
  }

  while gaps.pop(is_narrower) is some(gap) {
    in_the_way = sides.filter(side => gap.is_blocked_by(side))
    if in_the_way.is_empty() { return gap }
    if in_the_way.any(side => gap.is_walled_off_by(side)) { continue }
    for (here, there) in gap.halves() {
      if thin_gap(here, there, perimeter) is some(part) { gaps.push(part, is_narrower) }
    }
  }

  none
}

// This is none unless the gap is too thin.
fn thin_gap(here: Stretch, there: Stretch, perimeter: F64) -> Gap? {
  if there.end - here.start < F64(least_lobe) or not are_close(here.side, there.side) {
    return none
  }

  corners = settings_for(here, there, perimeter)

  // Sides never cross, so the narrowest setting is somewhere on the polygon's edge.
  var best: Gap? = none
  for i, corner in corners {
    next = corners[(i + 1) % corners.size]
    span = there.at(corner.y).minus(here.at(corner.x))
    setting = corner.toward(next, share_to_shortest(span, there.at(next.y).minus(here.at(next.x))))
    gap = Gap { here, there, from: here.at(setting.x), to: there.at(setting.y) }
    if best is some(other) and not is_narrower(gap, other) { continue }
    if gap.width() < thinnest_neck { best = gap }
  }

  best
}

// A setting of the calipers has one jaw x millimeters round the rim, and the other y. Those that
// face each other across the glass, with a real piece both ways round, make a convex polygon.
fn settings_for(here: Stretch, there: Stretch, perimeter: F64) -> List<Vec> {
  (left, right) = (here.start + clearance, here.end - clearance)
  (top, bottom) = (there.start + clearance, there.end - clearance)
  var corners: List<Vec> = [Vec(left, top), Vec(right, top), Vec(right, bottom), Vec(left, bottom)]
  corners = part_where(corners, it => it.y - it.x - F64(least_lobe) + clearance)
  corners = part_where(corners, it => perimeter - (it.y - it.x) - F64(least_lobe) + clearance)
  corners = part_where(corners, it => there.depth_of(here.at(it.x)) - clearance)
  part_where(corners, it => here.depth_of(there.at(it.y)) - clearance)
}

// As one span changes evenly into another, it's shortest at this share of the way.
fn share_to_shortest(first: Vec, last: Vec) -> F64 {
  change = first.minus(last)
  if change.dot(change) == 0.0 { return 0.0 }
  (first.dot(change) / change.dot(change)).clamp(0.0, 1.0)
}

fn Stretch.at(self, way_round: F64) -> Vec {
  Side { from, to } = @side
  Vec.of(from).toward(Vec.of(to), (way_round - @side_start) / from.distance(to))
}

// How far the place is toward the glass, from the line that this is part of.
fn Stretch.depth_of(self, place: Vec) -> F64 {
  Side { from, to } = @side
  place.offset(Vec.of(from), Vec.of(to)) / from.distance(to)
}

fn Stretch.halves(self) -> List<Stretch> {
  if @end - @start < finest_step { return [] }
  middle = (@start + @end) / 2.0
  [Stretch { ..self, end: middle }, Stretch { ..self, start: middle }]
}

fn Gap.width(self) -> Int { nearest_whole(@from.distance(@to)) }

fn is_narrower(a: Gap, b: Gap) -> Bool { a.from.distance(a.to) < b.from.distance(b.to) }

// Its two stretches, with each half of the longer one in turn.
fn Gap.halves(self) -> List<(Stretch, Stretch)> {
  if @here.end - @here.start > @there.end - @there.start {
    @here.halves().map(half => (half, @there))
  } else {
    @there.halves().map(half => (@here, half))
  }
}

fn Gap.is_blocked_by(self, side: Side) -> Bool {
  side != @here.side and side != @there.side and meets(side, @from, @to)
}

// Whether the side would be in the way wherever the jaws went on these two stretches.
fn Gap.is_walled_off_by(self, side: Side) -> Bool {
  [@here.start, @here.end].all(x => {
    [@there.start, @there.end].all(y => meets(side, @here.at(x), @there.at(y)))
  })
}

// A side that's in line with the two places doesn't count. If it's between them, its neighbors do.
fn meets(side: Side, from: Vec, to: Vec) -> Bool {
  (start, end) = (Vec.of(side.from), Vec.of(side.to))
  from.offset(start, end) * to.offset(start, end) < 0.0
    and start.offset(from, to) * end.offset(from, to) <= 0.0
}

// A quick test that rules out most pairs of sides.
fn are_close(a: Side, b: Side) -> Bool { not is_well_before(a, b) and not is_well_before(b, a) }

fn is_well_before(a: Side, b: Side) -> Bool {
  max(a.from.x, a.to.x) + thinnest_neck <= min(b.from.x, b.to.x)
    or max(a.from.y, a.to.y) + thinnest_neck <= min(b.from.y, b.to.y)
}
