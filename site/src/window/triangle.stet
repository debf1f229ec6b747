import ./grid { Point, turn }

// The corners run clockwise, round some glass.
pub data Triangle { a: Point, b: Point, c: Point } where turn(a, b, c) > 0

// One side of a triangle or a pane, which has the glass on its right.
pub data Side { from: Point, to: Point }

pub fn Side.reversed(self) -> Side { Side { from: @to, to: @from } }

// A number that no other side has, which makes a quick key.
pub fn Side.id(self) -> Int { ((@from.x * 1000 + @from.y) * 1000 + @to.x) * 1000 + @to.y }

pub fn Triangle.sides(self) -> [Side; 3] {
  [Side { from: @a, to: @b }, Side { from: @b, to: @c }, Side { from: @c, to: @a }]
}

// The corner that faces this side, if it's one of the triangle's.
pub fn Triangle.apex(self, side: Side) -> Point? {
  if side.from == @a and side.to == @b { return @c }
  if side.from == @b and side.to == @c { return @a }
  if side.from == @c and side.to == @a { return @b }
  none
}

// A point on the edge counts.
pub fn Triangle.holds(self, point: Point) -> Bool {
  turn(@a, @b, point) >= 0 and turn(@b, @c, point) >= 0 and turn(@c, @a, point) >= 0
}

// The area of some triangles in half square millimeters, which is exact.
pub spec fn halves_in(triangles: [Triangle]) -> Int { triangles.sum(t => turn(t.a, t.b, t.c)) }

// In square millimeters.
pub fn Triangle.area(self) -> F64 { F64(turn(@a, @b, @c)) / 2.0 }
