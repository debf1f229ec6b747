// A blank is the rectangle of glass that one piece is cut from.
import ../window/grid { Point }
import ../window/picture { Bounds }
import ../window/plane { Vec }
import ./templates { Template }

// The spare glass on every side of a piece.
pub const margin = 5

// Even a pane as tall as the window has a blank that fits a large sheet.
pub type Length = Int where 0 < it <= 610

// `least` is where the piece's left and top are on the cartoon.
pub data Blank { number: Int, least: Point, across: Length, down: Length }

pub fn Blank.of(template: Template) -> Blank {
  // It's the smallest upright rectangle round the pane, plus 5 mm on every side.
  spec corners = template.shape.corners
  spec right = result.least.x + result.across - 10
  spec bottom = result.least.y + result.down - 10
  claim every it in corners {
    result.least.x <= it.x <= right and result.least.y <= it.y <= bottom
  }

  claim corners.any(it => it.x == result.least.x) and corners.any(it => it.x == right)
  claim corners.any(it => it.y == result.least.y) and corners.any(it => it.y == bottom)
  claim result.number == template.number

  Bounds { least, most } = Bounds.of(template.shape.corners)
  Blank {
    number: template.number,
    least,
    across: most.x - least.x + 2 * margin,
    down: most.y - least.y + 2 * margin,
  }
}

// A blank on a sheet. One that's turned has had a quarter turn clockwise.
pub data Laid { blank: Blank, left: Int, top: Int, is_turned: Bool }

pub fn Laid.width(self) -> Length {
  if @is_turned { @blank.down } else { @blank.across }
}

pub fn Laid.height(self) -> Length {
  if @is_turned { @blank.across } else { @blank.down }
}

pub fn Laid.right(self) -> Int { @left + @width() }
pub fn Laid.bottom(self) -> Int { @top + @height() }

// Where a place on the cartoon comes on the sheet.
pub fn Laid.place_of(self, place: Vec) -> Vec {
  Vec { x, y } = place.minus(Vec.of(@blank.least)).plus(Vec(F64(margin), F64(margin)))
  in_blank = if @is_turned { Vec(F64(@blank.down) - y, x) } else { Vec(x, y) }
  in_blank.plus(Vec(F64(@left), F64(@top)))
}
