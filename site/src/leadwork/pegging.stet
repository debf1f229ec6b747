// Lays lines so that they keep their course, and old lead keeps its place. A joint nudges a strip
// by a millimeter at most, but that can bring it within reach of another joint, and so on, all the
// way round a curved border. Pegs are extra joints that hold a strip down.
import ../window/leading { Leading, is_settled }
import ../window/plane { Vec }
import ../window/routes { route_between }
import ../window/strip { Strip, strips_through }
import ./draw/remainder { are_covered }
import ./nearness { most_nudge, not_yet_laid }

const part_counts = [2, 3, 4, 6, 8, 12, 16, 24, 32, 64, 128]

// A window with just these lines.
pub fn leading_of(lines: [Strip]) -> Leading {
  claim if is_settled(lines) { result.strips == lines }

  laid_whole(lines, Leading())
}

// Lays each line from end to end, with a joint wherever it meets other lead. If they won't settle,
// none is laid. For a line that may go over part of the old lead, use `drawn`.
pub fn laid_whole(lines: [Strip], leading: Leading) -> Leading {
  claim if leading.strips.is_empty() and is_settled(lines) { result.strips == lines }

  new = not_yet_laid(lines, leading)
  laid_on_course(new, new, leading, plan => leading.settled_with(plan) else copy leading)
}

// Lays the `plan` that was made for some `lines`. If it's dragged too far off, or drags lead that
// was there `before`, this tries again with those strips pegged down at more and more places. If
// every try drags old lead, nothing is laid.
pub fn laid_on_course(
  plan: [Strip],
  lines: [Strip],
  before: Leading,
  lay: fn([Strip]) -> Leading,
) -> Leading {
  claim if lay(plan).strips == plan { result.strips == plan }

  var best = lay(plan)

  // If the window has just the plan, there was no old lead to drag, and no joint has nudged it.
  // That's how saved lead opens. The claim rests on this line, since the search below isn't proved.
  if best.strips == plan { return best }

  var least = straying_of(best, plan, lines, before)
  if least == :on_course { return best }
  to_hold = dragged(before, best)

  // Pegs nudge other lead too, so they're tried first on just the strips that are far off.
  for strays in [most_nudge, 0].map(slack => not_yet_laid(plan, best, slack: slack)) {
    if strays.is_empty() and to_hold.is_empty() { continue }
    for parts in part_counts {
      new = plan.flat_map(strip => pegged(strip, if strays.has(strip) { parts } else { 1 }))
      laid = lay(to_hold.flat_map(strip => pegged(strip, parts)) + new)
      straying = straying_of(laid, plan, lines, before)
      if straying == :on_course { return laid }
      if Int(straying) < Int(least) { (best, least) = (laid, straying) }
    }
  }

  if least == :moves_old_lead { copy before } else { best }
}

// From best to worst.
type Straying = on_course | off_its_plan | off_its_line | would_be_charged_again | moves_old_lead

fn straying_of(laid: Leading, plan: [Strip], lines: [Strip], before: Leading) -> Straying {
  if not dragged(before, laid).is_empty() { return :moves_old_lead }
  unrouted = not_yet_laid(lines, laid)
  if unrouted.is_empty() { return :on_course }

  // It's Draw that would charge for a line again, so this asks Draw.
  if not are_covered(unrouted, laid) { return :would_be_charged_again }

  // A line that ends partway along a strip has no route, however much slack it's given.
  if not_yet_laid(unrouted, laid, slack: 2 * most_nudge) != unrouted { return :off_its_line }
  if not_yet_laid(plan, laid).is_empty() { :on_course } else { :off_its_plan }
}

// The old strips that no longer have lead from end to end, within 3 mm of where they were.
fn dragged(before: Leading, laid: Leading) -> List<Strip> {
  kept = Set.of(laid.strips)
  nudged = before.strips.filter(strip => not kept.has(strip))
  if nudged.is_empty() { return [] }
  joints = laid.joints_for(nudged)
  nudged.filter(strip => {
    route_between(strip.from, strip.to, joints, joint => {
      Vec.of(joint).distance_to_line(strip.from, strip.to) <= F64(most_nudge)
    }) is none
  })
}

fn pegged(strip: Strip, parts: Int) -> List<Strip> {
  (from, to) = (Vec.of(strip.from), Vec.of(strip.to))
  strips_through(List.filled_by(parts + 1, i => from.toward(to, F64(i) / F64(parts)).rounded()))
}
