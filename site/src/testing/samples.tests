// Short ways for tests to write down lead, and to look at it.
import random
import ../leadwork/pegging { leading_of }
import ../window/grid { Across, Down, Point }
import ../window/leading { Leading }
import ../window/outline { Outline }
import ../window/panes { cut_panes }
import ../window/strip { Strip, strips_through }

// How far lead can be to one side of a line or a border, and still run along it.
pub type Wobble = Int where -3 <= it <= 3

pub fn at(x: Across, y: Down) -> Point { Point { x, y } }

pub fn line(places: [(Across, Down)]) -> List<Strip> { strips_through(ring(places)) }

pub fn leaded(lines: [List<(Across, Down)>]) -> Leading {
  leading_of(lines.flat_map(places => line(places)))
}

// Squeezes places into a corner 12 mm square, where rounding does its worst.
pub fn crowded(places: [(Across, Down)]) -> List<(Across, Down)> {
  places.map(((x, y)) => (x % 13, y % 13))
}

// Squeezes places into a band 15 mm wide, where most lines go over others.
pub fn in_a_band(places: [(Across, Down)]) -> List<(Across, Down)> {
  places.map(((x, y)) => (x, 300 + y % 16))
}

pub fn ring(places: [(Across, Down)]) -> List<Point> { places.map(((x, y)) => at(x, y)) }

// Generated places lean toward the frame, so these are spread evenly over a square of this size.
pub fn scattered(seed: Int, count: Size, size: Across) -> List<(Across, Down)> {
  var rng = random.new(seed)
  List.filled_by(count, _ => (rng.below(size + 1), rng.below(size + 1)))
}

// The rims of a scribble's panes, which have spikes, slivers, forks and hooks.
pub fn odd_rims(seed: Int, size: Across) -> List<List<Point>> {
  places = scattered(seed, 7, size)
  outlines = cut_panes(leaded([places + [places[0]]])).map(Outline.of)
  rims = outlines.flat_map(it => it.holes.map(hole => hole.reversed()) + [it.rim])
  rims.filter(rim => not rim.has(at(480, 600)))
}

pub fn shifted_by(across: Int, down: Int, strips: [Strip]) -> List<Strip> {
  strips.flat_map(strip => {
    strips_through([strip.from, strip.to].map(end => at(end.x + across, end.y + down)))
  })
}

pub fn has_slit(leading: Leading) -> Bool {
  cut_panes(leading).any(pane => not Outline.of(pane).slits.is_empty())
}
