// Short ways for tests to write down lead.
import ./grid { Across, Down, Point }
import ./leading { Leading }
import ./strip { Strip, strips_through }

pub fn at(x: Across, y: Down) -> Point { Point { x, y } }

pub fn line(places: [(Across, Down)]) -> List<Strip> { strips_through(ring(places)) }

pub fn leaded(lines: [List<(Across, Down)>]) -> Leading {
  Leading.of(lines.flat_map(places => line(places)))
}

// Squeezes places into a corner 12 mm square, where rounding does its worst.
pub fn crowded(places: [(Across, Down)]) -> List<(Across, Down)> {
  places.map(((x, y)) => (x % 13, y % 13))
}

pub fn ring(places: [(Across, Down)]) -> List<Point> { places.map(((x, y)) => at(x, y)) }
