// Makes a mesh in which every strip of lead is a side of the triangles.
import ./grid { Point, share_a_frame_side, turn }
import ./leading { Leading }
import ./mesh { Mesh }
import ./parting { has_side }
import ./strip { Strip }
import ./triangle { Side }

// A mesh, with the position of the triangle that each side belongs to.
pub type Triangulation { pub readonly mesh: Mesh, owners: Map<Int, Size> = Map() }

pub fn triangulate(leading: Leading) -> Triangulation {
  var work = Triangulation { mesh: Mesh() }
  for index in 0..work.mesh.triangles.size { work.note(index) }
  for joint, _ in leading.joints() { work.add_corner(joint) }
  for strip in leading.strips { work.add_side(strip) }
  work
}

// The position of the triangle beyond this side, or none if the side is part of the frame.
// Nothing is proved about `owners`, so its answer is checked.
pub fn Triangulation.beyond(self, side: Side) -> Size? {
  claim if result is some(index) {
    index < @mesh.triangles.size and has_side(@mesh.triangles[index], side.reversed())
  } else {
    share_a_frame_side(side.from, side.to)
  }

  index = @across(side) else {
    if not share_a_frame_side(side.from, side.to) { panic("a side is missing from the mesh") }
    return none
  }

  if @mesh.triangles[index].apex(side.reversed()) is none { panic("a side has the wrong owner") }
  index
}

fn Triangulation.across(self, side: Side) -> Size? { @owners.get(side.reversed().id()) }

fn Triangulation.note(edit self, index: Size) {
  for side in @mesh.triangles[index].sides() { @owners[side.id()] = index }
}

fn Triangulation.add_corner(edit self, point: Point) {
  var doubtful = List<Side>()
  for index in reverse 0..@mesh.triangles.size {
    if not @mesh.triangles[index].holds(point) { continue }
    doubtful.extend(@mesh.triangles[index].sides())
    @split(index, point)
  }

  @fatten(doubtful)
}

fn Triangulation.split(edit self, index: Size, point: Point) {
  for side in @mesh.triangles[index].sides() { @owners.swap_remove(side.id()) }
  first_part = @mesh.triangles.size - 1
  @mesh.split(index, point)
  @note(index)
  for part in first_part..@mesh.triangles.size { @note(part) }
}

fn Triangulation.flip(edit self, side: Side) -> Side? {
  right: Size = try @across(side.reversed())
  left: Size = try @across(side)
  diagonal = try @mesh.flip(side, right, left)
  @owners.swap_remove(side.id())
  @owners.swap_remove(side.reversed().id())
  @note(right)
  @note(left)
  diagonal
}

// These are Delaunay's flips. Long, thin triangles would be just as correct, but far slower to use.
fn Triangulation.fatten(edit self, take doubtful: List<Side>) {
  while doubtful.pop() is some(side) {
    near = @apex(side) else continue
    far = @apex(side.reversed()) else continue
    if not is_in_circle(side.from, side.to, near, far) or @flip(side) is none { continue }
    for end in [side.from, side.to] {
      doubtful.extend([Side { from: end, to: near }, Side { from: end, to: far }])
    }
  }
}

fn Triangulation.apex(self, side: Side) -> Point? {
  @mesh.triangles[try @owners.get(side.id())].apex(side)
}

// Whether the point is inside the circle that goes clockwise through a, b and c.
fn is_in_circle(a: Point, b: Point, c: Point, point: Point) -> Bool {
  point.distance_squared(a) * turn(point, b, c)
      + point.distance_squared(b) * turn(point, c, a)
      + point.distance_squared(c) * turn(point, a, b)
    > 0
}

// Flips the sides that cross the strip until none does. This is Sloan's method, which ends because
// a strip never runs through a joint.
fn Triangulation.add_side(edit self, strip: Strip) {
  if @owners.has(Side { from: strip.from, to: strip.to }.id()) { return }
  var in_the_way = @mesh.triangles.flat_map(triangle => {
    triangle.sides().filter(side => side.from.is_before(side.to) and is_in_the_way(side, strip))
  })

  while in_the_way.pop() is some(side) {
    flipped = @flip(side) else side
    if is_in_the_way(flipped, strip) { in_the_way.insert(0, flipped) }
  }
}

fn is_in_the_way(side: Side, strip: Strip) -> Bool {
  Strip.between(side.from, side.to) is some(other) and strip.crosses(other)
}
