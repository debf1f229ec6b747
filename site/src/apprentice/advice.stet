// What the apprentice would do next to a window, whoever began it.
import ../designs/design { Design }
import ../glazier/inspection { Inspection, Piece, inspect }
import ../glazier/limits { seam_slack }
import ../glazier/seams { Seam }
import ../leadwork/bending { bend }
import ../leadwork/pegging { laid_whole }
import ../leadwork/trace/tracing { traced }
import ../window/grid { Point }
import ../window/leading { Leading }
import ../window/plane { Vec }
import ../window/runs { run_through }
import ../window/strip { Strip }
import ./relief { other_reliefs_for, relief_for }
import ./splinters { best_to_lift, sides_round, splinters_in }

pub type Advice =
  | trace(List<Strip>)
  | lift(List<Strip>)
  | relieve(List<Strip>)
  | blunt(laid: List<Strip>, lifted: List<Strip>)
  | kink(grip: Point, to: Point)

pub fn Advice.applied_to(self, leading: Leading, borders: Leading) -> Leading {
  match self {
    :trace(strips) => traced(strips, copy leading, borders)
    :relieve(strips) => laid_whole(strips, leading)
    :lift(strips) => leading.minus(strips)
    :blunt(laid, lifted) => laid_whole(laid, leading).minus(lifted)
    :kink(grip, to) => bend(leading, grip, to)
  }
}

// This is none if the window is sound, or if the apprentice is stumped.
pub fn advise(leading: Leading, design: Design) -> Advice? {
  inspection = inspect(leading, design.picture)
  for piece in inspection.pieces {
    advice = advice_for(piece, inspection, leading, design) else continue
    if not advice.applied_to(leading, design.borders).is_same_as(leading) { return advice }
  }

  mixed = inspection.pieces.count(Piece.is_mixed)
  if mixed > 0 and mending_trace(leading, design, mixed) is some(advice) { return advice }

  seam = try inspection.seams.first()
  kinks_in(seam).first_where(kink => {
    after = inspect(kink.applied_to(leading, design.borders), design.picture)
    after.seams.size < inspection.seams.size and not after.pieces.any(piece => piece.is_rejected())
  })
}

fn advice_for(piece: Piece, now: Inspection, leading: Leading, design: Design) -> Advice? {
  if not piece.is_rejected() { return none }
  mixed = now.pieces.count(Piece.is_mixed)
  if piece.is_cramped() {
    sides = sides_round(piece.pane, leading)
    if best_to_lift(sides, leading, design, mixed) is some(side) { return :lift(side) }
  }

  if piece.is_mixed() {
    return :trace(design.borders.strips.filter(strip => runs_through(strip, piece)))
  }

  loose = piece.outline.slits.filter_map(side => Strip.between(side.from, side.to))
  if not loose.is_empty() { return :lift(loose) }

  // If it cut off a splinter, it could only lift that line again, and would go round in circles.
  splinters = now.pieces.count(Piece.is_cramped)
  first = relief_for(piece)
  if splinters_in(laid_whole(first, leading)).size <= splinters { return :relieve(first) }
  others = other_reliefs_for(piece)
  for lines in others {
    if splinters_in(laid_whole(lines, leading)).size <= splinters { return :relieve(lines) }
  }

  for lines in [first].list() + others {
    if blunting(lines, leading, design, mixed) is some(advice) { return advice }
  }

  none
}

// Cuts a splinter off a pane, and gives it to the pane next door.
fn blunting(lines: [Strip], leading: Leading, design: Design, most_mixed: Int) -> Advice? {
  cut = laid_whole(lines, leading)
  splinter = try splinters_in(cut)
    .first_where(pane => pane.edge.any(side => runs_along(side.from, side.to, lines)))
  old_sides =
    sides_round(splinter, cut).filter(side => not side.any(it => runs_along(it.from, it.to, lines)))
  :blunt(lines.list(), try best_to_lift(old_sides, cut, design, most_mixed))
}

fn runs_along(from: Point, to: Point, lines: [Strip]) -> Bool {
  lines.any(line => line.touches(from) and line.touches(to))
}

// Lead may cut a leg anywhere, and leave just one end of it in the pane.
fn runs_through(leg: Strip, piece: Piece) -> Bool {
  if piece.pane.triangles.any(triangle => triangle.holds(halfway(leg.from, leg.to))) { return true }
  piece.pane.edge.any(side => {
    leg.grazes(side.from) or Strip.between(side.from, side.to)?.crosses(leg) == true
  })
}

// Before it gives up on a mixed pane, it tries what a player could: each border, and then them all.
fn mending_trace(leading: Leading, design: Design, mixed: Int) -> Advice? {
  var borders = List<List<Strip>>()
  for leg in design.borders.minus(leading.strips).strips {
    if not borders.any(border => border.has(leg)) { borders.push(run_through(leg, design.borders)) }
  }

  (borders + [design.borders.strips]).map(legs => Advice.trace(legs)).first_where(advice => {
    after = inspect(advice.applied_to(leading, design.borders), design.picture)
    after.pieces.count(Piece.is_mixed) < mixed
  })
}

// Ways to pull a seam just out of line, starting from its middle.
fn kinks_in(seam: Seam) -> List<Advice> {
  Strip { from, to } = seam.fold
  sideways = Vec.heading(Vec.of(to).minus(Vec.of(from)).degrees() + 90.0).times(F64(seam_slack + 2))
  middles = List.filled_by(seam.joints.size - 1, i => halfway(seam.joints[i], seam.joints[i + 1]))
  grips = middles.sorted_by(grip => grip.distance_squared(halfway(from, to)))
  grips.first_items(8).flat_map(grip => {
    [Vec.of(grip).plus(sideways), Vec.of(grip).minus(sideways)].map(
      place => Advice.kink(grip, place.rounded())
    )
  })
}

fn halfway(a: Point, b: Point) -> Point { Vec.of(a).toward(Vec.of(b), 0.5).rounded() }
