// What the apprentice would do next to a window, whoever began it.
import ../designs/design { Design }
import ../glazier/inspection { Inspection, Piece, inspect }
import ../glazier/limits { seam_slack }
import ../glazier/seams { Seam }
import ../leadwork/change { Change }
import ../leadwork/pegging { laid_whole }
import ../window/grid { Point }
import ../window/leading { Leading }
import ../window/plane { Vec }
import ../window/runs { runs_of }
import ../window/strip { Strip }
import ./relief { other_reliefs_for, relief_for }
import ./splinters { best_to_lift, sides_round, splinters_in }

// Most advice is a change that the player could make with a tool. The rest cuts a pane with new
// lines, and may then lift a side of a splinter that they've cut off.
pub type Advice = make(Change) | cut(lines: List<Strip>, lifted: List<Strip>)

// A cut is laid whole, and not as Draw would lay it. Draw has to guess whether a hand meant to go
// over old lead, and leaves out what's within 3 mm of that. A cut is known to go through glass, and
// may be that near to lead all the way, as it is across a thin neck.
pub fn Advice.applied_to(self, leading: Leading, borders: Leading) -> Leading {
  match self {
    :make(change) => change.applied_to(leading, borders)
    :cut(lines, lifted) => laid_whole(lines, leading).minus(lifted)
  }
}

// The window as the apprentice finds it, with how many of its panes are mixed and how many are
// tiny.
data Survey { leading: read Leading, design: read Design, mixed: Int, splinters: Int }

// This is none if the window is sound, or if the apprentice is stumped.
pub fn advise(leading: Leading, design: Design) -> Advice? {
  Inspection { pieces, seams } = inspect(leading, design.picture)
  (mixed, splinters) = (pieces.count(Piece.is_mixed), pieces.count(Piece.is_cramped))
  survey = Survey { leading, design, mixed, splinters }
  for piece in pieces {
    advice = survey.advice_for(piece) else continue
    if not advice.applied_to(leading, design.borders).is_same_as(leading) { return advice }
  }

  :make(try (survey.trace_any_border() else survey.bend_first_of(seams)))
}

// Each remedy is none if it has nothing to offer this piece.
fn Survey.advice_for(self, piece: Piece) -> Advice? {
  if not piece.is_rejected() { return none }
  change = @lift_splinter(piece) else @trace_mixed(piece) else lift_slits(piece)
  :make(change else return @cut_up(piece))
}

fn Survey.lift_splinter(self, piece: Piece) -> Change? {
  if not piece.is_cramped() { return none }
  :lift(try best_to_lift(sides_round(piece.pane, @leading), @leading, @design, @mixed))
}

fn Survey.trace_mixed(self, piece: Piece) -> Change? {
  if not piece.is_mixed() { return none }
  :trace(@design.borders.strips.filter(leg => reaches_into(leg, piece)))
}

// Lead may cut a leg anywhere, and leave just one end of it in the pane.
fn reaches_into(leg: Strip, piece: Piece) -> Bool {
  if piece.pane.triangles.any(triangle => triangle.holds(halfway(leg.from, leg.to))) { return true }
  piece.pane.edge.any(side => {
    leg.grazes(side.from) or Strip.between(side.from, side.to)?.crosses(leg) == true
  })
}

fn lift_slits(piece: Piece) -> Change? {
  slits = piece.outline.slits.filter_map(side => Strip.between(side.from, side.to))
  if slits.is_empty() { none } else { :lift(slits) }
}

// This mends a hole, a notch or a neck. If a cut left a splinter, the apprentice could only lift
// that line again, and would go round in circles.
fn Survey.cut_up(self, piece: Piece) -> Advice? {
  first = relief_for(piece)
  if @is_clean_cut(first) { return :cut(first, []) }
  others = other_reliefs_for(piece)
  if others.first_where(lines => @is_clean_cut(lines)) is some(clean) { return :cut(clean, []) }
  for lines in [first].list() + others {
    if @side_to_lift_after(lines) is some(side) { return :cut(lines, side) }
  }

  none
}

fn Survey.is_clean_cut(self, lines: [Strip]) -> Bool {
  splinters_in(laid_whole(lines, @leading)).size <= @splinters
}

// The old lead to lift, so that the splinter that these lines cut off joins the pane next door.
fn Survey.side_to_lift_after(self, lines: [Strip]) -> List<Strip>? {
  cut = laid_whole(lines, @leading)
  splinter = try splinters_in(cut)
    .first_where(pane => pane.edge.any(side => runs_along(side.from, side.to, lines)))
  old_sides =
    sides_round(splinter, cut).filter(side => not side.any(it => runs_along(it.from, it.to, lines)))
  best_to_lift(old_sides, cut, @design, @mixed)
}

fn runs_along(from: Point, to: Point, lines: [Strip]) -> Bool {
  lines.any(line => line.touches(from) and line.touches(to))
}

// Before it gives up on a mixed pane, it tries what a player could: each border, and then them all.
fn Survey.trace_any_border(self) -> Change? {
  if @mixed == 0 { return none }
  borders = runs_of(@design.borders.minus(@leading.strips).strips, @design.borders)
  traces = (borders + [@design.borders.strips]).map(legs => Change.trace(legs))
  traces.first_where(change => @inspect_after(change).pieces.count(Piece.is_mixed) < @mixed)
}

fn Survey.bend_first_of(self, seams: [Seam]) -> Change? {
  bends_in(try seams.first()).first_where(change => {
    after = @inspect_after(change)
    after.seams.size < seams.size and not after.pieces.any(Piece.is_rejected)
  })
}

// Ways to pull a seam just out of line, starting from its middle.
fn bends_in(seam: Seam) -> List<Change> {
  Strip { from, to } = seam.fold
  sideways = Vec.heading(Vec.of(to).minus(Vec.of(from)).degrees() + 90.0).times(F64(seam_slack + 2))
  middles = List.filled_by(seam.joints.size - 1, i => halfway(seam.joints[i], seam.joints[i + 1]))
  grips = middles.sorted_by(grip => grip.distance_squared(halfway(from, to)))
  grips.first_items(8).flat_map(grip => {
    [Vec.of(grip).plus(sideways), Vec.of(grip).minus(sideways)].map(
      place => Change.bend(grip, place.rounded())
    )
  })
}

fn Survey.inspect_after(self, change: Change) -> Inspection {
  inspect(change.applied_to(@leading, @design.borders), @design.picture)
}

fn halfway(a: Point, b: Point) -> Point { Vec.of(a).toward(Vec.of(b), 0.5).rounded() }
