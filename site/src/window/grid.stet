// The window is a grid of whole millimeters, so questions such as "do these lines cross?" have
// exact answers. x runs to the right and y runs down, as they do in SVG.

pub const window_width = 480
pub const window_height = 600

pub type Across = Int where 0 <= it <= window_width
pub type Down = Int where 0 <= it <= window_height

// A place in the window, or on its frame.
pub data Point { x: Across, y: Down }

// Clockwise, from the top left.
pub const frame_corners = [
  Point { x: 0, y: 0 },
  Point { x: window_width, y: 0 },
  Point { x: window_width, y: window_height },
  Point { x: 0, y: window_height },
]

// Twice the area of the triangle, which is positive if its corners run clockwise on the screen, and
// zero if they're in a line.
pub fn turn(a: Point, b: Point, c: Point) -> Int {
  (b.x - a.x) * (c.y - a.y) - (b.y - a.y) * (c.x - a.x)
}

// Points are ordered from left to right, and then downward. Along any one line, that's the order in
// which you'd meet them.
pub fn Point.is_before(self, other: Point) -> Bool {
  @x < other.x or (@x == other.x and @y < other.y)
}

pub fn Point.distance_squared(self, other: Point) -> Int {
  (@x - other.x) * (@x - other.x) + (@y - other.y) * (@y - other.y)
}

pub fn Point.distance(self, other: Point) -> F64 { F64(@distance_squared(other)).sqrt() }

pub fn Point.is_on_frame(self) -> Bool { share_a_frame_side(self, self) }

pub fn share_a_frame_side(a: Point, b: Point) -> Bool {
  (a.x == b.x and (a.x == 0 or a.x == window_width))
    or (a.y == b.y and (a.y == 0 or a.y == window_height))
}
