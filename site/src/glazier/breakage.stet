// What becomes of a bad window in the glazier's hands.
import ../window/grid { frame_corners }
import ../window/outline { cast_ray }
import ../window/panes { Pane }
import ../window/plane { Vec, center_of }
import ../window/strip { Strip }
import ./inspection { Flaw, Piece }

// The lines along which a pane breaks. A mixed pane isn't cut at all, so it has none.
pub fn cracks_in(piece: Piece) -> List<List<Vec>> {
  if piece.is_mixed() { [] } else { piece.flaws.filter_map(flaw => crack_of(piece, flaw)) }
}

fn crack_of(piece: Piece, flaw: Flaw) -> List<Vec>? {
  match flaw {
    :mixed(_) => none
    :notch(notch) => crack_from(Vec.of(notch.tip), notch.inward_degrees(), piece)
    :hole(ring) => crack_from(Vec.of(try ring.max_by(corner => corner.y)), 90.0, piece)
    :slit(sides) => crack_from(Vec.of(sides[0].from).toward(Vec.of(sides[0].to), 0.5), 70.0, piece)
    :neck(neck) => crack_from(neck.from, neck.to.minus(neck.from).degrees(), piece)
    :cramped(room) => {
      tip = try piece.outline.rim.map(Vec.of).max_by(corner => corner.distance(room.center))
      crack_from(tip, room.center.minus(tip).degrees(), piece)
    }
  }
}

// If there's no glass that way, it heads for whichever of the pane's triangles is nearest to that
// way and can be reached. There's always one, since the start is on a triangle.
fn crack_from(start: Vec, degrees: F64, piece: Piece) -> List<Vec>? {
  middles = piece.pane.triangles.map(it => center_of([it.a, it.b, it.c].map(Vec.of)))
  other_ways = middles.map(middle => middle.minus(start).degrees())
  for way in [degrees].list() + other_ways.sorted_by(it => -(it - degrees).to_radians().cos()) {
    (_, end) = cast_ray(start, way, piece.pane.edge) else continue
    if is_in_glass(start.toward(end, 0.5), piece.pane) {
      return jagged(start, end, piece.is_cramped())
    }
  }

  none
}

// The pane's edge doesn't count, since a crack along it would be hidden by the lead.
fn is_in_glass(place: Vec, pane: Pane) -> Bool {
  pane.edge.all(side => place.distance_to_line(side.from, side.to) > 0.001)
    and pane.triangles.any(triangle => {
      triangle.sides().all(side => place.offset(Vec.of(side.from), Vec.of(side.to)) > -0.001)
    })
}

// A tiny pane has little room for a crack to swerve in.
fn jagged(from: Vec, to: Vec, is_cramped: Bool) -> List<Vec> {
  widest = if is_cramped { 1.0 } else { 3.5 }
  sideways = Vec.heading(to.minus(from).degrees() + 90.0)
  steps = 2 + (from.distance(to) / 11.0).to_int_clamped()
  List.filled_by(steps + 1, i => {
    swerve = if 0 < i < steps { widest * (from.x + F64(i * i) * 2.1).sin() } else { 0.0 }
    from.toward(to, F64(i) / F64(steps)).plus(sideways.times(swerve))
  })
}

// A fold, turned so that the larger part of the window, which is what swings, is on its right.
pub data Hinge { from: Vec, to: Vec }

pub fn Hinge.of(fold: Strip) -> Hinge {
  hinge = Hinge { from: Vec.of(fold.from), to: Vec.of(fold.to) }
  middle = center_of(frame_corners.map(Vec.of))
  if middle.offset(hinge.from, hinge.to) < 0.0 { hinge.reversed() } else { hinge }
}

pub fn Hinge.reversed(self) -> Hinge { Hinge { from: @to, to: @from } }

pub fn Hinge.degrees(self) -> F64 { @to.minus(@from).degrees() }
