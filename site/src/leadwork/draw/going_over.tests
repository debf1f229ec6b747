// What Draw must do to any old lead: never charge for it again, and never leave a gap.
import ../../bench/snapping { snap }
import ../../testing/samples { Wobble, at, has_slit, in_a_band, leaded, line }
import ../../window/grid { Across, Down, Point, frame_corners }
import ../../window/leading { Leading }
import ../../window/panes { cut_panes }
import ../../window/plane { Vec }
import ../../window/strip { Strip }
import ../pegging { laid_whole, leading_of }
import ./drawing { drawn }

type Level = Int where 40 <= it <= 440

// A straight line from the left of the frame to the right, or if it's upright, from top to bottom.
data Ruler { start: Level, end: Level, is_upright: Bool }

// The place that's so many 480ths of the way along, and so far to one side.
fn Ruler.place(self, along: Int, aside: Int = 0) -> (Across, Down) {
  level = @start + ((@end - @start) * along + 240).floor_div(480) + aside
  if @is_upright { (level, along * 5 / 4) } else { (along, level) }
}

// Five strips, from one end of the ruler to the other, that stay within 3 mm of it.
fn Ruler.wobbly(self, wobbles: [Wobble]) -> List<Strip> {
  line(List.filled_by(6, i => @place(i * 96, aside: wobbles[i])))
}

fn snapped(place: (Across, Down), leading: Leading) -> Point {
  snap(Vec.of(at(place.0, place.1)), 8.0, leading, Leading())
}

fn dragged(leading: Leading, from: (Across, Down), to: (Across, Down)) -> Leading {
  strip = Strip.between(snapped(from, leading), snapped(to, leading)) else return leading
  drawn([strip], leading, Leading())
}

test "going over any part of a line adds nothing" (
  ruler: Ruler,
  wobbles: [Wobble; 6],
  parts: [(Across, Across); 5],
) {
  // The part's ends snap to the lead, so this keeps all that's between them within 3 mm.
  before = leading_of(ruler.wobbly(wobbles.map(wobble => wobble / 2)))
  for (from, to) in parts {
    expect dragged(before, ruler.place(from), ruler.place(to)).is_same_as(before)
  }
}

test "a line over any pieces of old lead joins them up, and is charged for just the gaps" (
  ruler: Ruler,
  wobbles: [Wobble; 6],
  is_laid: [Bool; 5],
) {
  pieces = ruler.wobbly(wobbles)
  before = leading_of(pieces).only(piece => pieces.find(piece) is some(i) and is_laid[i])
  whole = line([ruler.place(0), ruler.place(480)])
  after = drawn(whole, before, Leading())
  stops = List.filled_by(6, i => i).filter_map(i => {
    has_lead = (i > 0 and is_laid[i - 1]) or (i < 5 and is_laid[i])
    if has_lead { return ruler.place(i * 96, aside: wobbles[i]) }
    if i is 0 | 5 { ruler.place(i * 96) } else { none }
  })

  expect (after.millimeters() - leaded([stops]).millimeters()) is 0 | 1
  expect cut_panes(after).size == 2 and not has_slit(after)
  expect before.minus(after.strips).strips.is_empty()
  expect drawn(whole, after, Leading()).is_same_as(after)
}

test "crossing straight lead or branching off it is charged in full, whatever joints it has" (
  joints: [Across; 12],
  crossed_at: [Level; 3],
  fork: Across,
  tilt: Level,
) {
  stops = (joints.list() + [0, 480]).sorted()
  crossing = crossed_at.flat_map(x => line([(x, 0), (x, 600)]))
  before = leading_of(line(stops.map(x => (x, 300))) + crossing)
  rise = tilt / 5
  for new in [line([(0, 300 - rise), (480, 300 + rise)]), line([(fork, 300), (480, 300 + rise)])] {
    after = drawn(new, before, Leading())
    expect after.millimeters() == laid_whole(new, before).millimeters()
    expect cut_panes(after).size == cut_panes(laid_whole(new, before)).size
  }
}

// Whether lead and frame join the ends of the line, without straying far from it.
fn is_unbroken(line: Strip, leading: Leading) -> Bool {
  frame = List.filled_by(4, i => Strip.between(frame_corners[i], frame_corners[(i + 1) % 4]))
  var left = leading.strips + frame.filter_map(side => side)
  stops =
    (leading.joints().keys() + frame_corners.list()).filter(joint => distance(joint, line) < 7.0)
  var reached = left.filter(strip => distance(line.from, strip) < 3.5)
  while reached.pop() is some(strip) {
    if distance(line.to, strip) < 3.5 { return true }
    for stop in stops.filter(joint => distance(joint, strip) < 0.001) {
      reached.append(left.filter(next => distance(stop, next) < 0.001))
      left.retain(next => distance(stop, next) >= 0.001)
    }
  }

  false
}

fn distance(point: Point, strip: Strip) -> F64 {
  Vec.of(point).distance_to_line(strip.from, strip.to)
}

test "each line of any scribble leaves unbroken lead from end to end" (
  places: [(Across, Down); 9],
) {
  for scribble in [places.list(), in_a_band(places)] {
    var leading = Leading()
    for i in 1..scribble.size {
      new = Strip.between(snapped(scribble[i - 1], leading), snapped(scribble[i], leading))
        else continue
      leading = drawn([new], leading, Leading())
      expect is_unbroken(new, leading)
    }

    expect cut_panes(leading).sum(pane => pane.area()) == 480.0 * 600.0
  }
}
