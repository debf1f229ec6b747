// What Trace must do to any lead that's near a border: put it on the border, once and for all, and
// harm nothing else. slow/whole-book.sh tries the patterns' part of this on every pattern.
import random { Rng }
import ../../bench/snapping { snap }
import ../../designs/catalog { Pattern, Subject }
import ../../glazier/inspection { inspect }
import ../../testing/book { rng_for }
import ../../testing/samples { Wobble, has_slit, leaded, line, scattered }
import ../../window/grid { Across, Down, Point }
import ../../window/leading { Leading }
import ../../window/panes { cut_panes }
import ../../window/plane { Vec }
import ../../window/runs { run_through, runs_of, strips_held_at }
import ../../window/strip { Strip, strips_through }
import ../bending { bend }
import ../blemishes { is_hidden }
import ../draw/course { courses_of }
import ../draw/drawing { drawn }
import ../nearness { not_yet_laid }
import ../pegging { leading_of }
import ./tracing { traced }

// Each tracing is done twice, and the second has to change nothing.
fn traced_twice(legs: [Strip], before: Leading, borders: Leading) -> Leading {
  after = traced(legs, before, borders)
  expect traced(legs, after, borders).is_same_as(after)
  after
}

fn places_on(strips: [Strip]) -> List<Vec> {
  strips.flat_map(it => List.filled_by(5, i => Vec.of(it.from).toward(Vec.of(it.to), F64(i) / 4.0)))
}

fn is_within(gap: F64, place: Vec, strips: [Strip]) -> Bool {
  strips.any(strip => place.distance_to_line(strip.from, strip.to) <= gap)
}

type Lean = Int where -45 <= it <= 45
type Branch = above | below | both | through

test "lead that wobbles along a border ends up on it, and each line that met it still does" (
  wobbles: [Wobble; 6],
  branches: [(Branch, Lean); 4],
) {
  borders = leaded([List.filled_by(16, i => (32 * i, 300))])
  stops: List<(Across, Down)> = List.filled_by(6, i => (96 * i, 300 + wobbles[i]))
  var lines = List<Strip>()
  for i, (branch, lean) in branches {
    (x, y) = stops[i + 1]
    if branch != :below { lines += line([(x, y), (x + lean, 250), (x, 0)]) }
    foot = if branch == :through { x - lean } else { x + lean }
    if branch != :above { lines += line([(x, y), (foot, 350), (x, 600)]) }
  }

  before = leading_of(line(stops) + lines)
  after = traced_twice(borders.strips, before, borders)
  level = after.only(strip => strip.from.y == 300 and strip.to.y == 300)
  expect level.millimeters() == 480
  expect cut_panes(after).size == cut_panes(before).size and not has_slit(after)

  // The lines are where they were, and each has gained no more than it takes to reach the border.
  for place in places_on(lines).filter(it => (it.y - 300.0).abs() > 4.0) {
    expect is_within(1.5, place, after.strips)
  }

  expect after.minus(level.strips).millimeters() <= leading_of(lines).millimeters() + 4 * 4
}

// Half of the borders are drawn from joint to joint, by a hand that's up to `shake` mm out.
fn drawn_roughly(borders: Leading, shake: F64, edit rng: Rng) -> Leading {
  var leading = Leading()
  for course in courses_of(borders.strips, Map()) {
    if rng.chance(0.5) { continue }
    var stops = List<Point>()
    for point in course.points {
      place = Vec.of(point).plus(Vec.heading(360.0 * rng.float()).times(shake * rng.float()))
      stops.push(snap(place, 2.0, leading, Leading()))
    }

    for stroke in strips_through(stops) { leading = drawn([stroke], leading, borders) }
  }

  leading
}

fn trace_over_rough_lead(pattern: Pattern) {
  design = pattern.design()
  borders = design.borders
  var rng = rng_for(pattern)
  before = drawn_roughly(borders, 2.4, edit rng)

  // All at once, nothing is left of it but a line that joined two borders across a neck.
  after = traced_twice(borders.strips, before, borders)
  pieces = inspect(after, design.picture).pieces
  expect not pieces.any(piece => piece.is_mixed()) and not has_slit(after)
  expect not pieces.any(piece => is_hidden(piece.pane))
  expect (after.millimeters() - borders.millimeters()).abs() <= 5

  // One by one, it leaves no gap for a color to get through.
  var courses = courses_of(borders.strips, Map()), leading = before
  rng.shuffle(edit courses)
  for course in courses {
    leading = traced_twice(strips_through(course.points), leading, borders)
  }

  for piece in inspect(leading, design.picture).pieces {
    expect not piece.is_mixed() or piece.pane.area() < 50.0
  }
}

test "tracing over borders that were drawn roughly gives each color its own pane" {
  set_time_limit(3m)
  trace_over_rough_lead(Pattern { subject: each(Subject.all), number: each(8, 25, 56) })
}

// One border's lead is up to 3 mm off, so it hides that border, and only the others are traced.
fn trace_round_shifted_lead(pattern: Pattern) {
  design = pattern.design()
  var rng = rng_for(pattern)
  var courses = courses_of(design.borders.strips, Map())
  rng.shuffle(edit courses)
  shift = Vec.heading(360.0 * rng.float()).times(1.0 + 1.8 * rng.float())
  shifted = courses[0].points.map(it => if it.is_on_frame() {
    it
  } else {
    Vec.of(it).plus(shift).rounded()
  })

  var leading = leading_of(strips_through(shifted))
  for course in courses[1..] {
    leading = traced_twice(strips_through(course.points), leading, design.borders)
  }

  // A gap would make two panes one. There's one more if the lead has shifted across a neck.
  expect cut_panes(leading).count(pane => not is_hidden(pane)) >= design.picture.size
  expect not has_slit(leading)
}

test "the borders that meet lead which stands in for another are joined to it, with no stub" {
  set_time_limit(3m)
  trace_round_shifted_lead(Pattern { subject: each(Subject.all), number: each(1..=3) })
}

fn trace_over_scribble(pattern: Pattern, seed: Int) {
  borders = pattern.design().borders
  before = leaded([scattered(seed, 5, 480)])
  after = traced_twice(borders.strips, before, borders)
  for place in places_on(borders.strips) { expect is_within(3.0, place, after.strips) }

  // Joints are on the grid. They may nudge other lead into a border's reach, or onto the frame.
  frame = line([(0, 0), (480, 0), (480, 600), (0, 600), (0, 0)])
  for place in places_on(before.strips).filter(it => not is_within(6.0, it, borders.strips)) {
    expect is_within(3.0, place, after.strips) or is_within(3.0, place, frame)
  }
}

test "over any scribble, every border gets its lead, and lead that's clear of them stays" (
  pattern: Pattern,
  seed: Int,
) {
  set_time_limit(3m)
  trace_over_scribble(pattern, seed)
}

test "tracing again puts a joint back, whichever has been bent a little, and drawing adds nothing" {
  set_time_limit(3m)
  borders = Pattern { subject: each(Subject.all), number: 1 }.design().borders
  for i, joint in borders.joints().keys() {
    if joint.is_on_frame() or i % 4 != 0 { continue }
    to = Vec.of(joint).plus(Vec.heading(F64(i * 25)).times(2.0)).rounded()
    bent = bend(borders, joint, to)
    border = run_through(strips_held_at(joint, borders)[0], borders)
    retraced = traced(border, bent, borders)
    expect not_yet_laid(border, retraced, slack: 1).is_empty() or borders.joints()[joint].size > 2
    expect cut_panes(retraced).size == cut_panes(borders).size and not has_slit(retraced)
    restored = traced(borders.strips, bent, borders)
    expect not_yet_laid(borders.strips, restored, slack: 0).is_empty()
    expect (restored.millimeters() - borders.millimeters()) is 0 | 1
    expect drawn(borders.strips, bent, borders).is_same_as(bent)
  }
}

fn traced_one_by_one(take leading: Leading, borders: Leading) -> Leading {
  for border in runs_of(borders.strips, borders) { leading = traced(border, leading, borders) }
  leading
}

test "tracing the borders one by one lays just the borders" {
  set_time_limit(2m)
  borders = Pattern { subject: each(Subject.all), number: each(1..=2) }.design().borders
  expect traced_one_by_one(Leading(), borders).is_same_as(borders)
}

// In this pattern a border comes down x = 28 and ends on another at y = 466.
test "borders join lead that was drawn just beside one of them, however they're traced" {
  set_time_limit(2m)
  borders = Pattern { subject: :fruit, number: 1 }.design().borders
  x = each(25, 26, 30, 31)
  before = leaded([[(x, 240), (x, 466)]])
  at_once = traced(borders.strips, before, borders)
  expect at_once.is_same_as(borders)
  for after in [drawn(borders.strips, before, borders), traced_one_by_one(before, borders)] {
    expect (after.millimeters() - borders.millimeters()).abs() <= 20
    expect cut_panes(after).size == cut_panes(borders).size and not has_slit(after)
  }
}
