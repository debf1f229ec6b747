// Faults in the lead that are too small to see, and that the glazier may still reject.
import ../window/grid { Point }
import ../window/leading { Leading }
import ../window/outline { Outline }
import ../window/panes { Pane }
import ../window/runs { run_through }
import ../window/strip { Strip, drawn_width }
import ./nearness { is_near }

// Lead hides this much glass on each side.
pub const hidden_margin = drawn_width / 2.0

// It's no wider, on average, than the lead hides.
pub fn is_hidden(pane: Pane) -> Bool {
  2.0 * pane.area() <= hidden_margin * pane.edge.sum(side => side.from.distance(side.to))
}

pub fn loose_ends(leading: Leading) -> List<Point> {
  leading.joints()
    .filter((joint, neighbors) => neighbors.size == 1 and not joint.is_on_frame())
    .keys()
}

// A line of 3 mm or less that sticks out from a fork or the frame.
pub data Stub { tip: Point, strips: List<Strip> }

pub fn stubs_in(leading: Leading) -> List<Stub> {
  loose = loose_ends(leading)
  loose.filter_map(tip => {
    strips = run_through(try leading.strips.first_where(it => it.ends_at(tip)), leading)
    is_rooted = loose.count(end => strips.any(it => it.ends_at(end))) == 1
    if is_rooted and is_near(strips.sum(Strip.length)) { Stub { tip, strips } } else { none }
  })
}

pub fn without_stubs(leading: Leading, is_spare: fn(Stub) -> Bool) -> Leading {
  leading.minus(stubs_in(leading).filter(is_spare).flat_map(stub => stub.strips))
}

// Slits of 3 mm or less, whether they're stubs or ties. A tie that's part of a longer slit isn't
// one, since it will divide something once that has been joined up.
pub fn tiny_slits(panes: [Pane]) -> List<Strip> {
  slits =
    panes.flat_map(pane => Outline.of(pane).slits).filter_map(it => Strip.between(it.from, it.to))
  slits.filter(slit => {
    is_near(slits.filter(it => it.ends_at(slit.from) or it.ends_at(slit.to)).sum(Strip.length))
  })
}
