// Short ways for tests to write down lead.
import random
import ./grid { Across, Down, Point }
import ./leading { Leading }
import ./outline { Outline }
import ./panes { cut_panes }
import ./strip { Strip, strips_through }

pub fn at(x: Across, y: Down) -> Point { Point { x, y } }

pub fn line(places: [(Across, Down)]) -> List<Strip> { strips_through(ring(places)) }

pub fn leaded(lines: [List<(Across, Down)>]) -> Leading {
  Leading.of(lines.flat_map(places => line(places)))
}

// Squeezes places into a corner 12 mm square, where rounding does its worst.
pub fn crowded(places: [(Across, Down)]) -> List<(Across, Down)> {
  places.map(((x, y)) => (x % 13, y % 13))
}

pub fn ring(places: [(Across, Down)]) -> List<Point> { places.map(((x, y)) => at(x, y)) }

// Generated places lean toward the frame, so these are spread evenly over a square of this size.
pub fn scattered(seed: Int, count: Size, size: Across) -> List<(Across, Down)> {
  var rng = random.new(seed)
  List.filled_by(count, _ => (rng.below(size + 1), rng.below(size + 1)))
}

// The rims of a scribble's panes, which have spikes, slivers, forks and hooks.
pub fn odd_rims(seed: Int, size: Across) -> List<List<Point>> {
  places = scattered(seed, 7, size)
  outlines = cut_panes(leaded([places + [places[0]]])).map(Outline.of)
  rims = outlines.flat_map(it => it.holes.map(hole => hole.reversed()) + [it.rim])
  rims.filter(rim => not rim.has(at(480, 600)))
}
