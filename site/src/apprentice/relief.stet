// Chooses lines that make a pane easier to cut. It's greedy, so a thoughtful player can do better.
import ../glazier/inspection { Piece }
import ../glazier/limits { least_lobe }
import ../glazier/necks { Neck, find_neck }
import ../glazier/notches { Notch, find_notches }
import ../glazier/room { find_cramping }
import ../window/grid { Point, turn }
import ../window/outline { cast_ray }
import ../window/plane { Vec }
import ../window/strip { Strip }
import ../window/triangle { Side }

const degrees_between_tries = 12
const most_tries = 12

// A chord across a neck this thin would seem to hug the edge, so such a neck is cut first.
const hairline = 3

// More trouble than any other pane could give.
const hopeless = 10_000.0

// A line through the glass from one of its corners, which ends somewhere on `landing`.
data Chord { from: Point, to: Point, landing: Side }

fn Chord.length(self) -> F64 { @from.distance(@to) }

pub fn relief_for(piece: Piece) -> List<Strip> {
  rim = piece.outline.rim
  if piece.outline.holes.first() is some(hole) { return ties_for(hole, piece) }
  neck = find_neck(rim)
  if neck is some(thin) and thin.width <= hairline { return cut_across(thin) }
  notches = find_notches(rim)
  if notches.max_by(notch => notch.depth) is some(deepest) {
    chords = chords_from(deepest.tip, piece) + chords_between(deepest.tip, notches, piece)
    return strips_of([chords.min_by(chord => chord.length() + trouble_after(chord, rim))])
  }

  cut_across(neck else return [])
}

// Other lines to try, best first, if that one would cut off a tiny pane.
pub fn other_reliefs_for(piece: Piece) -> List<List<Strip>> {
  rim = piece.outline.rim
  if piece.outline.holes.first() is some(hole) {
    ties = hole.flat_map(corner => chords_from(corner, piece)).sorted_by(Chord.length)
    return ties.first_items(most_tries).map(tie => ties_from(tie, ties))
  }

  neck = find_neck(rim)
  near_neck = rim.filter(
    corner => neck is some(thin) and thin.from.distance(Vec.of(corner)) < F64(least_lobe)
  )
  starts = find_notches(rim).map(notch => notch.tip) + near_neck
  chords = starts.flat_map(corner => chords_from(corner, piece))
  troubles = chords.map(chord => (chord, chord.length() + trouble_after(chord, rim)))
  troubles.sorted_by(it => it.1).first_items(most_tries).map(it => strips_of([some(it.0)]))
}

fn cut_across(neck: Neck) -> List<Strip> {
  [Strip.between(neck.from.rounded(), neck.to.rounded()) else return []]
}

fn strips_of(chords: [Chord?]) -> List<Strip> {
  chords.filter_map(chord => Strip.between(try chord?.from, try chord?.to))
}

// An island takes two ties to the rim. One leaves by the shortest way, and one from the far side.
fn ties_for(hole: [Point], piece: Piece) -> List<Strip> {
  ties = hole.flat_map(corner => chords_from(corner, piece))
  ties_from(ties.min_by(tie => tie.length()) else return [], ties)
}

fn ties_from(first: Chord, ties: [Chord]) -> List<Strip> {
  farthest = ties.map(tie => tie.from.distance_squared(first.from)).max() else return []
  from_far_side = ties.filter(tie => tie.from.distance_squared(first.from) * 10 >= farthest * 8)
  strips_of([some(first), from_far_side.min_by(tie => tie.length())])
}

fn chords_from(corner: Point, piece: Piece) -> List<Chord> {
  headings = List.filled_by(360 / degrees_between_tries, i => F64(i * degrees_between_tries))
  headings.filter_map(degrees => chord_toward(corner, degrees, piece))
}

// A line from one notch to another relieves both.
fn chords_between(corner: Point, notches: [Notch], piece: Piece) -> List<Chord> {
  notches.filter_map(notch => {
    chord_toward(corner, Vec.of(notch.tip).minus(Vec.of(corner)).degrees(), piece)
  })
}

// This is none unless that way leads through the glass to the rim.
fn chord_toward(from: Point, degrees: F64, piece: Piece) -> Chord? {
  (landing, hit) = try cast_ray(Vec.of(from), degrees, piece.pane.edge)
  chord = Chord { from, to: hit.rounded(), landing }
  is_in_glass = turn(landing.from, landing.to, from) > 0
  lands_on_rim = piece.outline.rim.has(landing.from) and piece.outline.rim.has(landing.to)
  if is_in_glass and lands_on_rim and is_clear_of(chord, piece.pane.edge) { chord } else { none }
}

// A line that hugs the edge would be soldered into it, and divide nothing.
fn is_clear_of(chord: Chord, edge: [Side]) -> Bool {
  middle = Vec.of(chord.from).toward(Vec.of(chord.to), 0.5)
  clearance = 1.5 + chord.length() / 30.0
  edge.all(side => middle.distance_to_line(side.from, side.to) > clearance)
}

// A guess at how much more lead the two halves will need.
fn trouble_after(chord: Chord, rim: [Point]) -> F64 {
  var corners = rim.list()
  corners.rotate_left(rim.find(chord.from) else panic("a notch's tip is on the rim"))
  split = 1 + (corners.find(chord.landing.from) else panic("a chord lands on the rim"))
  trouble_in(corners[..split].list() + [chord.to])
    + trouble_in([chord.from, chord.to].list() + corners[split..].list())
}

fn trouble_in(take rim: List<Point>) -> F64 {
  rim.dedup()
  if rim.first() == rim.last() { rim.pop() }
  if rim.size < 3 or find_cramping(rim) is not none { return hopeless }
  F64(
    find_notches(rim).sum(notch => 20 + notch.depth) + (if find_neck(rim) is none { 0 } else { 40 })
  )
}
