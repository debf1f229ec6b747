import ../designs/catalog { Pattern }
import ../testing/samples { leaded, scattered }
import ../window/panes { cut_panes }
import ../window/plane { is_inside }
import ./colors { Coloring }

test "there are ticks wherever stray color meets a pane's edge, and nowhere else" (
  pattern: Pattern,
  seed: Int,
  is_crowded: Bool,
) {
  set_time_limit(3m)
  picture = pattern.design().picture
  for pane in cut_panes(leaded([scattered(seed, 6, if is_crowded { 60 } else { 480 })])) {
    strays = Coloring.of(pane, picture).strays
    ticks = ticks_for(strays, pane).map(ends => ends[0].toward(ends[1], 0.5 / 2.2))
    for tick in ticks { expect strays.any(scrap => comes_to(tick, scrap)) }
    for side in pane.edge {
      (from, to) = (Vec.of(side.from), Vec.of(side.to))
      hair = Vec.heading(to.minus(from).degrees() + 90.0).times(0.00001)
      for step in 0..20 {
        place = from.toward(to, (F64(step) + 0.37) / 20.0)
        if not strays.any(scrap => is_inside(place.plus(hair), scrap.corners)) { continue }
        expect ticks.any(tick => tick.distance(place) <= 5.25)
      }
    }
  }
}

fn comes_to(place: Vec, scrap: Scrap) -> Bool {
  scrap.corners.any(a => scrap.corners.any(b => {
    a.distance(place) + place.distance(b) < a.distance(b) + 0.00001
  }))
}
