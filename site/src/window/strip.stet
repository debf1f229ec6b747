import ./grid { Point, frame_corners, turn }

// A straight piece of lead. Its ends are kept in order, so it's the same strip whichever way it was
// drawn, and whichever of its two panes you see it from.
pub data Strip { from: Point, to: Point } where from.is_before(to)

// A strip is judged as a line with no width. It's drawn this many millimeters wide, and hides
// what's under that.
pub const drawn_width = 5.0

// This is none if the two points are the same.
pub fn Strip.between(a: Point, b: Point) -> Strip? {
  if a.is_before(b) { return Strip { from: a, to: b } }
  if b.is_before(a) { return Strip { from: b, to: a } }
  none
}

// The strips that join these points, one after another.
pub fn strips_through(points: [Point]) -> List<Strip> {
  var strips = List<Strip>()
  for i in 1..points.size {
    if Strip.between(points[i - 1], points[i]) is some(strip) { strips.push(strip) }
  }

  strips
}

pub fn Strip.length(self) -> F64 { @from.distance(@to) }

// Whole numbers add up exactly, and to the same total in any order.
pub const nanometers_per_millimeter = 1_000_000

pub fn Strip.nanometers(self) -> Int {
  // This is Pythagoras's theorem, rounded down.
  spec across = (@to.x - @from.x) * 1_000_000
  spec down = (@to.y - @from.y) * 1_000_000
  claim result * result <= across * across + down * down < (result + 1) * (result + 1)

  (@from.distance_squared(@to) * nanometers_per_millimeter * nanometers_per_millimeter).isqrt()
}

pub fn Strip.ends_at(self, point: Point) -> Bool { @from == point or @to == point }

// Whether the two run along each other for any distance at all.
pub fn Strip.overlaps(self, other: Strip) -> Bool {
  @from.is_before(other.to)
    and other.from.is_before(@to)
    and (@is_in_line_with(other) or other.is_in_line_with(self))
}

fn Strip.is_in_line_with(self, other: Strip) -> Bool {
  turn(@from, @to, other.from) == 0 and turn(@from, @to, other.to) == 0
}

// Whether the two make an X. Meeting at an end doesn't count.
pub fn Strip.crosses(self, other: Strip) -> Bool {
  @separates(other.from, other.to) and other.separates(@from, @to)
}

fn Strip.separates(self, a: Point, b: Point) -> Bool {
  (first, second) = (turn(@from, @to, a), turn(@from, @to, b))
  (first < 0 and second > 0) or (first > 0 and second < 0)
}

// Whether the strip passes within a millimeter of the point, somewhere between its ends. A point
// that's meant to be on a strip has been rounded to the grid, so it's seldom exactly on it.
pub fn Strip.grazes(self, point: Point) -> Bool {
  offset = turn(@from, @to, point)
  span = @from.distance_squared(@to)
  offset * offset <= span
    and point.distance_squared(@from) < span
    and point.distance_squared(@to) < span
}

pub fn Strip.touches(self, point: Point) -> Bool { @ends_at(point) or @grazes(point) }

// How far the point is to one side of the strip, or of where the strip would go on.
pub fn Strip.distance_aside(self, point: Point) -> F64 {
  F64(turn(@from, @to, point).abs()) / @length()
}

// The grid point nearest to where two strips cross.
pub fn Strip.crossing(self, other: Strip) -> Point {
  require @crosses(other)
  claim if frame_corners.has(result) { @ends_at(result) or other.ends_at(result) }

  before = turn(other.from, other.to, @from).abs()
  after = turn(other.from, other.to, @to).abs()
  whole = before + after
  joint = Point {
    x: (@from.x * after + @to.x * before + whole / 2) / whole,
    y: (@from.y * after + @to.y * before + whole / 2) / whole,
  }

  proof rounding_reaches_no_corner(self, other, before, after, joint)
  joint
}

// Only a strip that clips the corner by a millimeter comes near enough, and whatever crosses that
// one has to end in the corner.
proof fn rounding_reaches_no_corner(a: Strip, b: Strip, before: Int, after: Int, joint: Point) {
  require a.crosses(b) and before > 0 and after > 0
  require 2 * ((a.from.x - joint.x) * after + (a.to.x - joint.x) * before).abs() <= before + after
  require 2 * ((a.from.y - joint.y) * after + (a.to.y - joint.y) * before).abs() <= before + after
  claim if frame_corners.has(joint) { a.ends_at(joint) or b.ends_at(joint) }

  if frame_corners.has(joint) and not a.ends_at(joint) {
    spec first = (a.from.x - joint.x).abs() + (a.from.y - joint.y).abs()
    spec last = (a.to.x - joint.x).abs() + (a.to.y - joint.y).abs()
    prove (joint.x == 0 or joint.x == 480) and (joint.y == 0 or joint.y == 600)
    prove first * after + last * before <= before + after
    prove first == 1 and last == 1
  }
}

// What the strip becomes if it has to go by way of this point.
pub fn Strip.by_way_of(self, point: Point) -> List<Strip> {
  claim every end in [@from, @to] {
    end == point or any part in result { joins(part, end, point) }
  }

  claim every part in result { joins(part, @from, point) or joins(part, @to, point) }

  [@from, @to].filter_map(end => Strip.between(end, point))
}

pub spec fn joins(strip: Strip, a: Point, b: Point) -> Bool {
  (strip.from == a and strip.to == b) or (strip.from == b and strip.to == a)
}

pub spec fn lies_on(strip: Strip, point: Point) -> Bool {
  turn(strip.from, strip.to, point) == 0
    and not point.is_before(strip.from)
    and not strip.to.is_before(point)
}

// `overlaps` misses nothing: strips that don't overlap have at most one point of the grid in
// common.
pub proof fn a_shared_stretch_is_an_overlap(a: Strip, b: Strip, stretch: Strip) {
  require lies_on(a, stretch.from) and lies_on(a, stretch.to)
  require lies_on(b, stretch.from) and lies_on(b, stretch.to)
  claim a.overlaps(b)

  in_line_carries_over(a, stretch, b.from)
  in_line_carries_over(a, stretch, b.to)
}

proof fn in_line_carries_over(a: Strip, b: Strip, point: Point) {
  require a.is_in_line_with(b) and turn(b.from, b.to, point) == 0
  claim turn(a.from, a.to, point) == 0

  prove turn(a.from, a.to, point) * (b.to.x - b.from.x) == 0
  prove turn(a.from, a.to, point) * (b.to.y - b.from.y) == 0
}
