// What the apprentice would do next to a window, whoever began it.
import ../designs/design { Design }
import ../glazier/inspection { Inspection, Piece, inspect }
import ../glazier/limits { seam_slack }
import ../glazier/seams { Seam }
import ../window/grid { Point }
import ../window/leading { Leading }
import ../window/plane { Vec }
import ../window/reworking { bend }
import ../window/strip { Strip }
import ../window/tracing { traced }
import ./relief { relief_for }

pub type Advice =
  | trace(List<Strip>)
  | lift(List<Strip>)
  | relieve(List<Strip>)
  | kink(grip: Point, to: Point)

pub fn Advice.applied_to(self, leading: Leading, borders: Leading) -> Leading {
  match self {
    :trace(strips) => traced(strips, copy leading, borders)
    :relieve(strips) => leading.plus(strips)
    :lift(strips) => leading.minus(strips)
    :kink(grip, to) => bend(leading, grip, to)
  }
}

// This is none if the window is sound, or if the apprentice is stumped.
pub fn advise(leading: Leading, design: Design) -> Advice? {
  inspection = inspect(leading, design.picture)
  for piece in inspection.pieces {
    advice = advice_for(piece, design) else continue
    if not advice.applied_to(leading, design.borders).is_same_as(leading) { return advice }
  }

  seam = try inspection.seams.first()
  kinks_in(seam).first_where(kink => {
    after = inspect(kink.applied_to(leading, design.borders), design.picture)
    after.seams.size < inspection.seams.size and not after.pieces.any(piece => piece.is_rejected())
  })
}

fn advice_for(piece: Piece, design: Design) -> Advice? {
  if not piece.is_rejected() { return none }
  if piece.is_mixed() {
    return :trace(design.borders.strips.filter(strip => runs_through(strip, piece)))
  }

  loose = piece.outline.slits.filter_map(side => Strip.between(side.from, side.to))
  if loose.is_empty() { :relieve(relief_for(piece)) } else { :lift(loose) }
}

fn runs_through(strip: Strip, piece: Piece) -> Bool {
  piece.pane.triangles.any(triangle => triangle.holds(halfway(strip.from, strip.to)))
}

// Ways to pull a seam just out of line, starting from its middle.
fn kinks_in(seam: Seam) -> List<Advice> {
  Strip { from, to } = seam.fold
  sideways = Vec.heading(Vec.of(to).minus(Vec.of(from)).degrees() + 90.0).times(F64(seam_slack + 2))
  middles = List.filled_by(seam.joints.size - 1, i => halfway(seam.joints[i], seam.joints[i + 1]))
  grips = middles.sorted_by(grip => grip.distance_squared(halfway(from, to)))
  grips.first_items(8).flat_map(grip => {
    [Vec.of(grip).plus(sideways), Vec.of(grip).minus(sideways)].map(
      place => Advice.kink(grip, place.rounded())
    )
  })
}

fn halfway(a: Point, b: Point) -> Point { Vec.of(a).toward(Vec.of(b), 0.5).rounded() }
