// The apprentice takes over a traced pattern that a player has spoiled.
// slow/whole-book.sh tries this on every pattern.
import random
import ../bench/hand { Aim, Hand, Tool }
import ../designs/catalog { Pattern, Subject }
import ../designs/design { Design }
import ../glazier/inspection { Piece, inspect }
import ../leadwork/trace/tracing { traced }
import ../testing/book { finished, pattern_named }
import ../window/leading { Leading }
import ../window/plane { Vec }
import ../window/runs { run_through }

// Each gesture begins near a joint, so that they all cut, shift or lift some lead.
fn spoiled(design: Design, seed: Int) -> Leading {
  var rng = random.new(seed), leading = design.borders
  for _ in 0..12 {
    (tool, reach) = [(Tool.draw, 200.0), (Tool.bend, 15.0), (Tool.lift, 0.0)][rng.below(3)]
    strip = leading.strips[rng.below(leading.strips.size)]
    from = Vec.of(strip.from).toward(Vec.of(strip.to), rng.float())
    to = from.plus(Vec.heading(360.0 * rng.float()).times(reach * rng.float()))
    var hand = Hand(tool)
    hand.press_at(Aim { place: from, reach: 8.7 }, leading, design.borders)
    hand.move_to(Aim { place: to, reach: 8.7 }, leading, design.borders)
    change = hand.release(leading, design.borders) else continue
    leading = change.applied_to(leading, design.borders)
  }

  leading
}

fn mixed_panes(leading: Leading, design: Design) -> Int {
  inspect(leading, design.picture).pieces.count(Piece.is_mixed)
}

// Whether a click on any one border would leave fewer mixed panes, or tracing them all would.
fn trace_would_mend(leading: Leading, design: Design) -> Bool {
  (borders, mixed) = (design.borders, mixed_panes(leading, design))
  if mixed == 0 { return false }
  var choices = [copy borders.strips].list(), left = borders
  while left.strips.first() is some(leg) {
    choices.push(run_through(leg, borders))
    left = left.minus(run_through(leg, borders))
  }

  choices.any(legs => mixed_panes(traced(legs, leading, borders), design) < mixed)
}

fn take_over(pattern: Pattern, seed: Int) {
  design = pattern.design()
  leading = finished(spoiled(design, 100 * seed + pattern.number), design)
  expect not trace_would_mend(leading, design)
}

test "it never gives up on a mixed pane that Trace would mend" {
  set_time_limit(3m)
  take_over(Pattern { subject: each(Subject.all), number: each(3, 6, 7) }, each(0..2))
}

test "that goes for a gap of 2 or 3 mm in a border too" {
  set_time_limit(2m)
  (id, seed) = each(("fruit-48", 4003), ("boats-63", 4643))
  design = pattern_named(id).design()
  expect mixed_panes(finished(spoiled(design, seed), design), design) == 0
}
