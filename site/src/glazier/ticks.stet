// Lead hides the stray color that's under it, and a sliver could slip between the stripes of any
// hatching. So that's marked by ticks across the lead, which go by the sliver itself.
import ../window/panes { Pane }
import ../window/picture { Scrap }
import ../window/plane { Vec, center_of, nearest_whole }
import ../window/strip { drawn_width }
import ../window/triangle { Side }

// The millimeters from one tick to the next, give or take a half of that.
const spacing = 7.0

// How far a tick reaches from the middle of the lead, out of its pane and into it. It stops short
// of both of the lead's edges, so that they run on unbroken.
const tick_ends = [-0.5, drawn_width / 2.0 - 0.8]

// A corner that's nearer than this to a side was cut off by it.
const rounding_error = 0.000001

// Each stretch of the pane's edge that has stray color gets at least one tick, however short it is.
pub fn ticks_for(strays: [Scrap], pane: Pane) -> List<List<Vec>> {
  pane.edge.flat_map(side => {
    (from, to) = (Vec.of(side.from), Vec.of(side.to))
    inward = Vec.heading(to.minus(from).degrees() + 90.0)
    stretches_along(side, strays).flat_map(((start, end)) => {
      count = max(1, nearest_whole((end - start) * from.distance(to) / spacing))
      List.filled_by(count, i => {
        place = from.toward(to, start + (end - start) * (F64(i) + 0.5) / F64(count))
        tick_ends.map(reach => place.plus(inward.times(reach))).list()
      })
    })
  })
}

// Where there's stray color on the side's right, as shares of the way along it.
fn stretches_along(side: Side, strays: [Scrap]) -> List<(F64, F64)> {
  var stretches = List<(F64, F64)>()
  for (start, end) in strays.filter_map(scrap => contact(side, scrap)).sorted_by(it => it.0) {
    if edit stretches.last() is some(last) and start < last.1 + rounding_error {
      last.1 = max(last.1, end)
    } else {
      stretches.push((start, end))
    }
  }

  stretches
}

fn contact(side: Side, scrap: Scrap) -> (F64, F64)? {
  (from, to) = (Vec.of(side.from), Vec.of(side.to))
  on_side = scrap.corners.filter(corner => corner.offset(from, to).abs() < rounding_error)
  if on_side.size < 2 or center_of(scrap.corners).offset(from, to) < 0.0 { return none }
  shares = on_side.map(it => from.distance(it.nearest_on(side.from, side.to)) / from.distance(to))
  (start, end) = (try shares.min(), try shares.max())
  if end - start > rounding_error { (start, end) } else { none }
}
