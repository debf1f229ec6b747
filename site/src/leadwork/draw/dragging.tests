// Going over lead as a player does it: on a traced pattern, with a pointer that snaps.
// slow/whole-book.sh tries each of these on every pattern.
import random { Rng }
import ../../bench/hand { Aim, Hand }
import ../../designs/catalog { Pattern, Subject }
import ../../testing/book { rng_for }
import ../../testing/samples { has_slit }
import ../../window/leading { Leading }
import ../../window/plane { Vec }
import ../../window/routes { link_along_frame, route_along }
import ../../window/strip { Strip }
import ../trace/tracing { traced }
import ./drawing { drawn }

// The reach of a mouse in a window of 1280 by 860, and of a finger on a phone.
const reaches = [8.7, 22.0]

data Drag { from: Vec, to: Vec, reach: F64 }

fn Drag.across_the_window(edit rng: Rng) -> Drag {
  (start, end) = (0.1 + 0.8 * rng.float(), 0.1 + 0.8 * rng.float())
  var ends = if rng.chance(0.5) {
    [Vec(0.0, start * 600.0), Vec(480.0, end * 600.0)]
  } else {
    [Vec(start * 480.0, 0.0), Vec(end * 480.0, 600.0)]
  }

  rng.shuffle(edit ends)
  Drag { from: ends[0], to: ends[1], reach: reaches[rng.below(2)] }
}

// The line that it snaps to, and the lead that's there afterward.
fn Drag.made_on(self, leading: Leading, borders: Leading) -> (Strip, Leading) {
  var hand = Hand(:draw)
  hand.press_at(Aim { place: @from, reach: @reach }, leading, borders)
  hand.move_to(Aim { place: @to, reach: @reach }, leading, borders)
  change = hand.release(leading, borders) else panic("the drag did nothing")
  :draw([line]) = change else panic("the drag didn't draw a line")
  (line, change.applied_to(leading, borders))
}

// How many millimeters of the line have no lead that's nearer than this.
fn bare_length(line: Strip, leading: Leading, gap: F64) -> Int {
  count = line.length().to_int_clamped()
  var bare =
    List.filled_by(count + 1, i => Vec.of(line.from).toward(Vec.of(line.to), F64(i) / F64(count)))
  for strip in leading.strips.reversed() {
    bare.retain(it => it.distance_to_line(strip.from, strip.to) >= gap)
  }

  bare.size
}

// Between two stretches that were gone over, and are under 60 mm apart, the old lead may bow out by
// 3 mm more.
fn is_laid(line: Strip, leading: Leading) -> Bool {
  var joints = leading.joints()
  link_along_frame(edit joints, joints.keys() + [line.from, line.to])
  bare_length(line, leading, 3.5) < 60 and route_along(line, 6, joints) is not none
}

fn go_over_lines_on(pattern: Pattern, count: Int) {
  borders = pattern.design().borders
  var rng = rng_for(pattern)
  for _ in 0..count {
    drag = Drag.across_the_window(edit rng)

    // The line is laid from end to end, and costs no more than its length.
    (line, laid) = drag.made_on(borders, borders)
    expect is_laid(line, laid) and not has_slit(laid)
    expect F64(laid.millimeters() - borders.millimeters()) < line.length() + 3.0

    // Neither it nor the borders that it has nudged are charged again.
    expect drag.made_on(laid, borders).1.is_same_as(laid)
    expect drawn(borders.strips, laid, borders).is_same_as(laid)
    retraced = traced(borders.strips, laid, borders)
    expect retraced.millimeters() <= laid.millimeters() + 1 and not has_slit(retraced)

    // Part of it costs at most a tie at each end, unless an end snaps to something else.
    (from, to) = (Vec.of(line.from), Vec.of(line.to))
    (start, end) = (from.toward(to, 0.4 * rng.float()), to.toward(from, 0.4 * rng.float()))
    (part, redrawn) = Drag { ..drag, from: start, to: end }.made_on(laid, borders)
    if is_part_of(part, line) and bare_length(part, laid, 2.0) == 0 {
      expect redrawn.millimeters() - laid.millimeters() <= 6 and not has_slit(redrawn)
    }

    // A line that stopped short is charged for just the rest, when it's drawn again to the frame.
    (short, begun) = Drag { ..drag, from, to: end }.made_on(borders, borders)
    (whole, finished) = Drag { ..drag, from, to }.made_on(begun, borders)
    expect is_laid(whole, finished)
    if is_part_of(short, whole) and bare_length(short, begun, 1.0) == 0 {
      rest = whole.length() - short.length()
      expect F64(finished.millimeters() - begun.millimeters()) < rest + 6.0
        and not has_slit(finished)
    }
  }
}

fn is_part_of(part: Strip, line: Strip) -> Bool {
  line.touches(part.from) and line.touches(part.to)
}

test "a line across a traced pattern is laid, and is charged once however it's gone over" {
  set_time_limit(3m)
  go_over_lines_on(Pattern { subject: each(Subject.all), number: each(9, 13, 18, 97) }, 20)
}
