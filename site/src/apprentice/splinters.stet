// Gets rid of a tiny pane by lifting one of its sides, so that it joins the pane next door.
import ../designs/design { Design }
import ../glazier/inspection { Piece, inspect }
import ../glazier/room { find_cramping }
import ../window/leading { Leading }
import ../window/outline { Outline }
import ../window/panes { Pane, cut_panes }
import ../window/runs { runs_of }
import ../window/strip { Strip }

pub fn splinters_in(leading: Leading) -> List<Pane> {
  cut_panes(leading).filter(pane => find_cramping(Outline.of(pane).rim) is not none)
}

pub fn sides_round(pane: Pane, leading: Leading) -> List<List<Strip>> {
  edge = pane.edge.filter_map(side => Strip.between(side.from, side.to))
  runs_of(edge.filter(strip => leading.strips.has(strip)), leading)
}

// The one that leaves the least to mend, and mixes no more panes than `most_mixed`.
pub fn best_to_lift(
  sides: [List<Strip>],
  leading: Leading,
  design: Design,
  most_mixed: Int,
) -> List<Strip>? {
  outcomes = sides.filter_map(side => {
    pieces = inspect(leading.minus(side), design.picture).pieces
    if pieces.count(Piece.is_mixed) > most_mixed { return none }
    (side, pieces.sum(piece => piece.flaws.size))
  })

  outcomes.min_by(((side, flaws)) => (flaws, -side.sum(Strip.nanometers)))?.0
}
