// Faults in the lead that are too small to see, and that the glazier may still reject.
import ../leadwork/draw/course { is_near }
import ../window/grid { Point }
import ../window/leading { Leading }
import ../window/outline { Outline }
import ../window/panes { Pane }
import ../window/plane { Vec }
import ../window/reworking { run_through }
import ../window/routes { joints_of }
import ../window/strip { Strip }

// Lead is drawn 5 mm wide, so it hides this much glass on each side.
const hidden_margin = 2.5

// The lead at its two ends hides at least half of a gap that's no longer than this.
const longest_hidden_gap = 4.0 * hidden_margin

// It's no wider, on average, than the lead hides.
pub fn is_hidden(pane: Pane) -> Bool {
  2.0 * pane.area() <= hidden_margin * pane.edge.sum(side => side.from.distance(side.to))
}

// The short borders next to these traced lines that have lead at both ends.
pub fn hidden_gaps(lines: [Strip], leading: Leading, borders: Leading) -> List<List<Strip>> {
  ends = joints_of(lines)
  beside = borders.minus(lines).strips.filter(strip => ends.has(strip.from) or ends.has(strip.to))
  beside.map(strip => run_through(strip, borders)).filter(border => {
    if border.sum(Strip.length) > longest_hidden_gap { return false }
    tips = joints_of(border).filter((_, neighbors) => neighbors.size == 1).keys()
    tips.all(tip => tip.is_on_frame() or has_lead_near(tip, leading))
  })
}

fn has_lead_near(point: Point, leading: Leading) -> Bool {
  leading.strips.any(strip => is_near(Vec.of(point).distance_to_line(strip.from, strip.to)))
}

pub fn loose_ends(leading: Leading) -> List<Point> {
  leading.joints()
    .filter((joint, neighbors) => neighbors.size == 1 and not joint.is_on_frame())
    .keys()
}

// A line of 3 mm or less that sticks out from a fork or the frame.
pub data Stub { tip: Point, strips: List<Strip> }

pub fn stubs_in(leading: Leading) -> List<Stub> {
  loose = loose_ends(leading)
  loose.filter_map(tip => {
    strips = run_through(try leading.strips.first_where(it => it.ends_at(tip)), leading)
    is_rooted = loose.count(end => strips.any(it => it.ends_at(end))) == 1
    if is_rooted and is_near(strips.sum(Strip.length)) { Stub { tip, strips } } else { none }
  })
}

// Slits of 3 mm or less, whether they're stubs or ties. A tie that's part of a longer slit isn't
// one, since it will divide something once that has been joined up.
pub fn tiny_slits(panes: [Pane]) -> List<Strip> {
  slits =
    panes.flat_map(pane => Outline.of(pane).slits).filter_map(it => Strip.between(it.from, it.to))
  slits.filter(slit => {
    is_near(slits.filter(it => it.ends_at(slit.from) or it.ends_at(slit.to)).sum(Strip.length))
  })
}
