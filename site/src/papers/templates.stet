// The panes of a window, as numbered pieces to cut.
import ../glazier/inspection { Piece }
import ../window/glass { Glass }
import ../window/grid { Point, turn }

// A pane, with nothing that depends on how its lead was drawn. `corners` run clockwise from the
// highest point. An area is a whole number of half square millimeters, so it's exact.
pub data Shape { glass: Glass, corners: List<Point>, halves: Int }

pub data Template { number: Int, shape: Shape }

// Every pane is one piece, and the numbers run from 1.
pub spec fn are_numbered(templates: [Template], pieces: [Piece]) -> Bool {
  is_permutation(templates.map(it => it.shape), pieces.map(Shape.of))
    and every i, template in templates { template.number == i + 1 }
}

pub fn templates_of(pieces: [Piece]) -> List<Template> {
  claim are_numbered(result, pieces)
  claim result.sum(it => it.shape.halves) == pieces.sum(it => it.pane.halves())

  shapes = pieces.map(Shape.of).sorted_by(Shape.rank)
  List.filled_by(shapes.size, i => Template { number: i + 1, shape: shapes[i] })
}

pub fn Shape.of(piece: Piece) -> Shape {
  Shape { glass: piece.glass, corners: corners_of(piece.outline.rim), halves: piece.pane.halves() }
}

// A joint in the middle of a straight side is no corner.
fn corners_of(rim: [Point]) -> List<Point> {
  top = rim.min_by(it => (it.y, it.x)) else panic("a pane has no rim")
  start = rim.find(top) else panic("the top is on the rim")
  ring = rim[start..] + rim[..start + 1]
  var corners: List<Point> = [top]
  for i in 1..rim.size {
    if turn(ring[i - 1], ring[i], ring[i + 1]) != 0 { corners.push(ring[i]) }
  }

  corners
}

// Pieces that share their highest point go by the slant of their left sides, which run down from
// it. Any two slants on the grid differ by more than a millionth.
fn Shape.rank(self) -> (Int, Int, Int) {
  (top, left) = (@corners[0], @corners[@corners.size - 1])
  (top.y, top.x, (left.x - top.x) * 1_000_000 / (left.y - top.y))
}
