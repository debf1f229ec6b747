// The whole window as triangles. There are only two ways to change a mesh, and both are proved to
// keep it an exact cover, so the code that decides which changes to make can't spoil that.
import ./cover { Spot, a_flat_triangle_covers_nothing, is_in_window, layers, winding }
import ./grid { Point, frame_corners, turn }
import ./triangle { Side, Triangle, halves_in }

pub type Mesh { pub readonly triangles: List<Triangle> }
  claim every spot: Spot {
    layers(@triangles, spot) == if is_in_window(spot) { 1 } else { 0 }
  }
  claim halves_in(@triangles) == 2 * 288_000

pub fn Mesh.new() -> Mesh {
  [top_left, top_right, bottom_right, bottom_left] = frame_corners
  Mesh {
    triangles: [
      Triangle { a: top_left, b: top_right, c: bottom_right },
      Triangle { a: top_left, b: bottom_right, c: bottom_left },
    ],
  }
}

// Breaks a triangle into three at a point inside it, or into two at a point on its side. The parts
// go at the end of the list, and the triangle that was last fills the gap.
pub fn Mesh.split(edit self, index: Size, point: Point) {
  require index < @triangles.size and @triangles[index].holds(point)

  Triangle { a, b, c } = @triangles.swap_remove(index)
  @triangles.append(unless_flat(a, b, point))
  @triangles.append(unless_flat(b, c, point))
  @triangles.append(unless_flat(c, a, point))
}

fn unless_flat(a: Point, b: Point, c: Point) -> List<Triangle> {
  require turn(a, b, c) >= 0
  claim halves_in(result) == turn(a, b, c)
  claim every spot: Spot { layers(result, spot) == winding(a, b, c, spot) } by {
    a_flat_triangle_covers_nothing(a, b, c, spot)
  }

  if turn(a, b, c) > 0 { [Triangle { a, b, c }] } else { [] }
}

// Swaps the side that two triangles share for their other diagonal, and returns that. It's none if
// they don't share this side, or if the other diagonal would run outside them.
pub fn Mesh.flip(edit self, side: Side, right: Size, left: Size) -> Side? {
  near = try @triangles[right].apex(side)
  far = try @triangles[left].apex(side.reversed())
  if turn(side.from, far, near) <= 0 or turn(far, side.to, near) <= 0 { return none }
  spec (first, second) = (@triangles[right], @triangles[left])
  prove right != left
  prove turn(first.a, first.b, first.c) == turn(side.from, side.to, near)
  prove turn(second.a, second.b, second.c) == turn(side.to, side.from, far)
  prove turn(side.from, far, near) + turn(far, side.to, near)
    == turn(side.from, side.to, near) + turn(side.to, side.from, far)
  @triangles[right] = Triangle { a: side.from, b: far, c: near }
  @triangles[left] = Triangle { a: far, b: side.to, c: near }
  Side { from: far, to: near }
}
