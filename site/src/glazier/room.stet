// Nobody can hold a splinter to cut it, so a pane needs room for a small circle.
import ../window/grid { Point, window_width }
import ../window/outline { sides_of }
import ../window/picture { Bounds }
import ../window/plane { Vec, is_inside, nearest_whole }
import ../window/triangle { Side }
import ./limits { least_room }

// A circle that's within this many millimeters of rounding up does so, as an exact half would.
const hair = 0.000001

// The widest circle that fits inside a rim, to the nearest millimeter.
pub data Room { center: Vec, width: Int }

// A square of places for the center. `width` is that of the circle at its middle, which is negative
// outside the rim, and no circle in the square is wider than `most`.
data Square { middle: Vec, half: F64, width: F64, most: F64 }

// This is none if there's room enough.
pub fn find_cramping(rim: [Point]) -> Room? {
  claim if result is some(room) { room.width < least_room }

  room = widest_circle(rim, enough: least_room)
  if room.width < least_room { room } else { none }
}

// Quarters the most promising square until none could do better, or until there's room enough.
pub fn widest_circle(rim: [Point], enough: Int = window_width) -> Room {
  (sides, polygon) = (sides_of(rim), rim.map(Vec.of))
  Bounds { least, most } = Bounds.of(rim)
  half = F64(max(most.x - least.x, most.y - least.y)) / 2.0
  var best = Square.at(Vec.of(least).toward(Vec.of(most), 0.5), half, sides, polygon)
  var squares = Heap<Square>()
  squares.push(best, is_likelier)
  while squares.pop(is_likelier) is some(square) {
    if square.width > best.width { best = square }
    if best.width >= F64(enough) { break }

    // It goes on to a tenth of a millimeter, so that the circle is marked in the right place.
    could_round_up = nearest_whole(square.most + hair / 2.0) > nearest_whole(best.width + hair)
    if not could_round_up and square.most < best.width + 0.1 { continue }
    for corner in square.corners() {
      part = Square.at(square.middle.toward(corner, 0.5), square.half / 2.0, sides, polygon)
      squares.push(part, is_likelier)
    }
  }

  Room { center: best.middle, width: nearest_whole(best.width + hair) }
}

fn Square.at(middle: Vec, half: F64, sides: [Side], polygon: [Vec]) -> Square {
  nearest = sides.sorted_by(side => gap(middle, side))
  width = gap(middle, nearest[0]) * (if is_inside(middle, polygon) { 2.0 } else { -2.0 })
  var square = Square { middle, half, width, most: width + 2.0 * half * F64(2).sqrt() }

  // No circle is wider than its center's distances to two sides, added up, and that's greatest at a
  // corner. This rules out the whole length of a sliver at once.
  across = square.corners().map(corner => gap(corner, nearest[0]) + gap(corner, nearest[1]))
  square.most = min(square.most, across.max() else panic("a square has corners"))
  square
}

fn Square.corners(self) -> List<Vec> {
  [(-1.0, -1.0), (1.0, -1.0), (1.0, 1.0), (-1.0, 1.0)].map(
    ((x, y)) => @middle.plus(Vec(x, y).times(@half))
  )
}

fn is_likelier(a: Square, b: Square) -> Bool { a.width + a.most > b.width + b.most }

fn gap(place: Vec, side: Side) -> F64 { place.distance_to_line(side.from, side.to) }
