// Tracing a pattern by hand, with nothing to go by but what's on the screen.
// slow/whole-book.sh tries this on every pattern.
import random
import ../../bench/hand { Aim, Hand }
import ../../designs/catalog { Pattern, Subject }
import ../../glazier/inspection { inspect }
import ../../testing/samples { line, shifted_by }
import ../../window/leading { Leading }
import ../../window/plane { Vec }
import ../../window/runs { run_through }
import ../../window/strip { Strip }
import ../pegging { leading_of }

// The middle of the strip, unless lead hides it. Lead is drawn 5 mm wide.
fn bare_place(strip: Strip, leading: Leading) -> Vec? {
  middle = Vec.of(strip.from).toward(Vec.of(strip.to), 0.5)
  if leading.strips.any(it => middle.distance_to_line(it.from, it.to) <= 2.5) { return none }
  middle
}

fn trace_what_shows(pattern: Pattern, seed: Int, take leading: Leading = Leading()) {
  design = pattern.design()
  var rng = random.new(seed), strips = copy design.borders.strips
  rng.shuffle(edit strips)
  for strip in strips {
    var hand = Hand(:trace)
    place = bare_place(strip, leading) else continue
    hand.press_at(Aim { place, reach: 8.7 }, leading, design.borders)
    change = hand.release(leading, design.borders) else panic("the click did nothing")
    leading = change.applied_to(leading, design.borders)

    // A second click adds nothing.
    expect change.applied_to(leading, design.borders).is_same_as(leading)
  }

  pieces = inspect(leading, design.picture).pieces
  expect pieces.count(piece => piece.is_mixed() or not piece.outline.slits.is_empty()) == 0
  expect pieces.size == design.picture.size
}

test "once no border shows, each color has its own pane, whatever order they were traced in" {
  set_time_limit(3m)
  trace_what_shows(Pattern { subject: each(Subject.all), number: each(1, 6, 12, 16) }, each(0..3))
}

test "that goes for a short border whose neighbor's lead has shifted, too" {
  set_time_limit(2m)
  pattern = Pattern { subject: :birds, number: 1 }
  neighbor = run_through(line([(303, 317), (309, 318)])[0], pattern.design().borders)
  trace_what_shows(pattern, 0, leading: leading_of(shifted_by(1, 2, neighbor)))
}
