// Keeps new lead on its course. A joint nudges a strip by a millimeter at most, but that can bring
// it within reach of another joint, and so on, all the way round a curved border.
import ./course { most_nudge }
import ./leading { Leading }
import ./plane { Vec }
import ./strip { Strip, strips_through }

const part_counts = [2, 3, 4, 6, 8, 12, 16, 24, 32, 64, 128]

// Lays the `plan` that was made for some `lines`. If it's dragged too far off, this tries again
// with its strips pegged to their course at more and more places.
pub fn laid_on_course(plan: [Strip], lines: [Strip], lay: fn([Strip]) -> Leading) -> Leading {
  claim if lay(plan).strips == plan { result.strips == plan }

  var best = lay(plan)
  if best.strips == plan { return best }
  var least = straying_of(best, plan, lines)
  if least == :on_course { return best }

  // Pegs nudge other lead too, so they're tried first on just the strips that are far off.
  for strays in [most_nudge, 0].map(slack => best.not_yet_laid(plan, slack: slack)) {
    if strays.is_empty() { continue }
    for parts in part_counts {
      laid = lay(plan.flat_map(strip => pegged(strip, if strays.has(strip) { parts } else { 1 })))
      straying = straying_of(laid, plan, lines)
      if straying == :on_course { return laid }
      if Int(straying) < Int(least) { (best, least) = (laid, straying) }
    }
  }

  best
}

// From best to worst.
type Straying = on_course | off_its_plan | off_its_line | would_be_charged_again

fn straying_of(laid: Leading, plan: [Strip], lines: [Strip]) -> Straying {
  unrouted = laid.not_yet_laid(lines)
  if unrouted.is_empty() { return :on_course }
  if not laid.covers(unrouted) { return :would_be_charged_again }

  // A line that ends partway along a strip has no route, however much slack it's given.
  if laid.not_yet_laid(unrouted, slack: 2 * most_nudge) != unrouted { return :off_its_line }
  if laid.not_yet_laid(plan).is_empty() { :on_course } else { :off_its_plan }
}

fn pegged(strip: Strip, parts: Int) -> List<Strip> {
  (from, to) = (Vec.of(strip.from), Vec.of(strip.to))
  strips_through(List.filled_by(parts + 1, i => from.toward(to, F64(i) / F64(parts)).rounded()))
}
