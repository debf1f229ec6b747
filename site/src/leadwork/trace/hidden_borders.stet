// A short border between two forks is hard to see once there's lead at both of its ends. So Trace
// lays it along with the border next to it.
import ../../window/leading { Leading }
import ../../window/plane { Vec }
import ../../window/routes { joints_of }
import ../../window/runs { run_through }
import ../../window/strip { Strip }
import ../blemishes { hidden_margin }
import ../nearness { is_near_any }

// The lead at its two ends hides at least half of a border that's no longer than this.
const longest_hidden = 4.0 * hidden_margin

// The short borders next to these traced lines that have lead at both ends.
pub fn hidden_beside(lines: [Strip], leading: Leading, borders: Leading) -> List<List<Strip>> {
  ends = joints_of(lines)
  beside = borders.minus(lines).strips.filter(strip => ends.has(strip.from) or ends.has(strip.to))
  beside.map(strip => run_through(strip, borders)).filter(border => {
    if border.sum(Strip.length) > longest_hidden { return false }
    tips = joints_of(border).filter((_, neighbors) => neighbors.size == 1).keys()
    tips.all(tip => tip.is_on_frame() or is_near_any(Vec.of(tip), leading.strips))
  })
}
