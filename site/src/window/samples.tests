// Short ways for tests to write down lead.
import ./grid { Across, Down, Point }
import ./leading { Leading }
import ./strip { Strip }

pub fn at(x: Across, y: Down) -> Point { Point { x, y } }

// The strips that join these places, one after another.
pub fn line(places: [(Across, Down)]) -> List<Strip> {
  var strips = List<Strip>()
  for i in 1..places.size {
    (from, to) = (places[i - 1], places[i])
    if Strip.between(at(from.0, from.1), at(to.0, to.1)) is some(strip) { strips.push(strip) }
  }

  strips
}

pub fn leaded(lines: [List<(Across, Down)>]) -> Leading {
  Leading.of(lines.flat_map(places => line(places)))
}

// Squeezes places into a corner 12 mm square, where rounding does its worst.
pub fn crowded(places: [(Across, Down)]) -> List<(Across, Down)> {
  places.map(((x, y)) => (x % 13, y % 13))
}

pub fn ring(places: [(Across, Down)]) -> List<Point> { places.map(((x, y)) => at(x, y)) }
