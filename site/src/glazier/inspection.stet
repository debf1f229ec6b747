// The glazier's verdict on a whole window.
import ../window/glass { Glass }
import ../window/grid { Point }
import ../window/leading { Leading }
import ../window/outline { Outline }
import ../window/panes { Pane, cut_panes }
import ../window/picture { Patch }
import ../window/triangle { Side }
import ./bays { Bay, Contour }
import ./colors { Coloring }
import ./limits { deepest_notch, least_room, thinnest_neck }
import ./necks { Neck, find_neck }
import ./notches { Notch, find_notches, is_too_deep, is_true_notch }
import ./room { Room, find_cramping }
import ./seams { Seam, are_the_seams, find_seams }

// Each flaw carries its evidence. A hole and a slit are notches that no cutter could get into at
// all.
pub type Flaw =
  | mixed(Coloring)
  | notch(Notch)
  | hole(List<Point>)
  | slit(List<Side>)
  | neck(Neck)
  | cramped(Room)

pub data Piece { pane: Pane, outline: Outline, glass: Glass, flaws: List<Flaw> }

pub data Inspection { pieces: List<Piece>, seams: List<Seam> }

// There's no other way to reject a piece, so one that's rejected always has something to show.
pub fn Piece.is_rejected(self) -> Bool { not @flaws.is_empty() }

pub fn Piece.is_mixed(self) -> Bool { @flaws.any(flaw => flaw is :mixed(_)) }

pub fn Piece.is_cramped(self) -> Bool { @flaws.any(flaw => flaw is :cramped(_)) }

pub fn Inspection.is_sound(self) -> Bool {
  claim result == (@seams.size == 0 and every piece in @pieces { piece.flaws.size == 0 })

  @seams.is_empty() and not @pieces.any(piece => piece.is_rejected())
}

pub fn inspect(leading: Leading, picture: [Patch]) -> Inspection {
  // No part of the window escapes the glazier, and none is judged twice.
  claim result.pieces.map(piece => piece.pane) == cut_panes(leading)
  claim every piece in result.pieces { is_judged_fairly(piece, picture) }
  claim every piece in result.pieces { is_marked_truly(piece, picture) }
  claim are_the_seams(result.seams, leading)

  Inspection {
    pieces: cut_panes(leading).map(pane => judge(pane, picture)),
    seams: find_seams(leading),
  }
}

fn judge(pane: Pane, picture: [Patch]) -> Piece {
  claim result.pane == pane
  claim is_judged_fairly(result, picture)
  claim is_marked_truly(result, picture)

  outline = Outline.of(pane)
  coloring = Coloring.of(pane, picture)
  var flaws = cutting_flaws(outline)
  if coloring.is_mixed() { flaws.insert(0, :mixed(coloring)) }
  Piece { pane, outline, glass: coloring.glass, flaws }
}

fn cutting_flaws(outline: Outline) -> List<Flaw> {
  claim every flaw in result { is_over_its_limit(flaw) }
  claim result.is_empty() == can_be_cut(outline)
  claim every flaw in result { is_flaw_of(flaw, outline) }
  claim shows_every_flaw(result, outline)

  var flaws = find_notches(outline.rim).map(notch => Flaw.notch(notch))
  flaws.append(outline.holes.map(hole => Flaw.hole(hole)))
  if not outline.slits.is_empty() { flaws.push(:slit(outline.slits)) }
  if find_neck(outline.rim) is some(neck) { flaws.push(:neck(neck)) }
  if find_cramping(outline.rim) is some(room) { flaws.push(:cramped(room)) }
  flaws
}

// Nothing is rejected for a measure that's within its limit, and nothing that was found is
// overlooked.
spec fn is_judged_fairly(piece: Piece, picture: [Patch]) -> Bool {
  is_bad = Coloring.of(piece.pane, picture).is_mixed() or not can_be_cut(Outline.of(piece.pane))
  piece.is_rejected() == is_bad and every flaw in piece.flaws { is_over_its_limit(flaw) }
}

spec fn can_be_cut(outline: Outline) -> Bool {
  outline.holes.is_empty()
    and outline.slits.is_empty()
    and find_notches(outline.rim).is_empty()
    and find_neck(outline.rim) is none
    and find_cramping(outline.rim) is none
}

spec fn is_over_its_limit(flaw: Flaw) -> Bool {
  match flaw {
    :mixed(coloring) => coloring.stray_area > coloring.allowance()
    :notch(notch) => notch.depth > deepest_notch
    :neck(neck) => neck.width < thinnest_neck
    :cramped(room) => room.width < least_room
    :hole(_) | :slit(_) => true
  }
}

// A piece shows the flaws of its own pane, and all of them.
spec fn is_marked_truly(piece: Piece, picture: [Patch]) -> Bool {
  coloring = Coloring.of(piece.pane, picture)
  piece.outline == Outline.of(piece.pane)
    and piece.glass == coloring.glass
    and piece.is_mixed() == coloring.is_mixed()
    and shows_every_flaw(piece.flaws, piece.outline)
    and every flaw in piece.flaws {
      identical(flaw, Flaw.mixed(coloring)) or is_flaw_of(flaw, piece.outline)
    }
}

// That find_neck gives the thinnest neck is only tested, in calipers.tests, and that find_cramping
// gives the widest circle, in coins.tests.
spec fn is_flaw_of(flaw: Flaw, outline: Outline) -> Bool {
  match flaw {
    :mixed(_) => false
    :notch(notch) => is_true_notch(notch, Contour.of(outline.rim))
    :hole(ring) => outline.holes.has(ring)
    :slit(sides) => sides == outline.slits and not sides.is_empty()
    :neck(neck) => identical(find_neck(outline.rim), some(neck))
    :cramped(room) => identical(find_cramping(outline.rim), some(room))
  }
}

spec fn shows_every_flaw(flaws: [Flaw], outline: Outline) -> Bool {
  contour = Contour.of(outline.rim)
  (every ring in outline.holes {
    any flaw in flaws { flaw is :hole(shown) and shown == ring }
  })
    and (outline.slits.is_empty() or any flaw in flaws { flaw is :slit(_) })
    and (find_neck(outline.rim) is none or any flaw in flaws { flaw is :neck(_) })
    and (find_cramping(outline.rim) is none or any flaw in flaws { flaw is :cramped(_) })
    and every bay: Bay {
      if is_too_deep(bay, contour) {
        any flaw in flaws {
          flaw is :notch(notch) and notch.mouth == contour.mouth_of(bay)
        }
      }
    }
}
