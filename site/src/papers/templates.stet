// Makes a numbered template, to cut the glass by, from each Piece that the glazier has judged.
import ../glazier/inspection { Piece }
import ../glazier/room { Room, widest_circle }
import ../window/glass { Glass }
import ../window/grid { Point, turn }
import ../window/triangle { halves_in }

// A pane, with nothing that depends on how its lead was drawn. `corners` run clockwise from the
// highest point. An area is a whole number of half square millimeters, so it's exact.
pub data Shape { glass: Glass, corners: List<Point>, halves: Int }

// The number is written where the shape has most `room`.
pub data Template { number: Int, shape: Shape, room: Room }

pub fn Template.new(number: Int, shape: Shape) -> Template {
  Template { number, shape, room: widest_circle(shape.corners) }
}

// Every pane is one piece, and the numbers run from 1 by their highest points.
pub spec fn are_numbered(templates: [Template], pieces: [Piece]) -> Bool {
  is_permutation(templates.map(it => it.shape), pieces.map(Shape.of))
    and every i, template in templates { template.number == i + 1 }
    and every i in 1..templates.size {
      is_no_later(templates[i - 1].shape.corners[0], templates[i].shape.corners[0])
    }
}

// Top first, and then left first.
spec fn is_no_later(a: Point, b: Point) -> Bool { a.y < b.y or (a.y == b.y and a.x <= b.x) }

pub fn templates_of(pieces: [Piece]) -> List<Template> {
  claim are_numbered(result, pieces)
  claim result.sum(it => it.shape.halves) == pieces.sum(it => halves_in(it.pane.triangles))

  shapes = pieces.map(Shape.of).sorted_by(Shape.rank)
  prove every shape in shapes { shape.corners.size > 0 }
  templates = List.filled_by(shapes.size, i => Template(i + 1, shapes[i]))
  prove identical(templates.map(it => it.shape), shapes)
  proof permutation_sum(shapes, pieces.map(Shape.of), it => it.halves)
  prove templates.sum(it => it.shape.halves) == shapes.sum(it => it.halves)
  prove pieces.map(Shape.of).sum(it => it.halves) == pieces.sum(it => halves_in(it.pane.triangles))
  templates
}

pub fn Shape.of(piece: Piece) -> Shape {
  claim result.glass == piece.glass and result.halves == halves_in(piece.pane.triangles)
  claim result.corners.size > 0

  Shape { glass: piece.glass, corners: corners_of(piece.outline.rim), halves: piece.pane.halves() }
}

// A joint in the middle of a straight side is no corner.
fn corners_of(rim: [Point]) -> List<Point> {
  claim result.size > 0 and rim.has(result[0])
  claim every joint in rim { is_no_later(result[0], joint) }

  top = rim.min_by(it => (it.y, it.x)) else panic("a pane has no rim")
  start = rim.find(top) else panic("the top is on the rim")
  ring = rim[start..] + rim[..start + 1]
  var corners: List<Point> = [top]
  for i in 1..rim.size {
    if turn(ring[i - 1], ring[i], ring[i + 1]) != 0 { corners.push(ring[i]) }
  }

  corners
}

// Pieces that share their highest point go by the slant of their left sides, which run down from
// it. Any two slants on the grid differ by more than a millionth.
fn Shape.rank(self) -> (Int, Int, Int) {
  (top, left) = (@corners[0], @corners[@corners.size - 1])
  (top.y, top.x, (left.x - top.x) * 1_000_000 / (left.y - top.y))
}
