// What it means for glass to part just where the lead is. Nothing here runs: it's for the prover.
import ./grid { share_a_frame_side }
import ./leading { Leading }
import ./strip { joins }
import ./triangle { Side, Triangle }

pub spec fn is_lead(side: Side, leading: Leading) -> Bool {
  any strip in leading.strips { joins(strip, side.from, side.to) }
}

pub spec fn is_lead_or_frame(side: Side, leading: Leading) -> Bool {
  is_lead(side, leading) or share_a_frame_side(side.from, side.to)
}

pub spec fn has_side(t: Triangle, side: Side) -> Bool {
  (side.from == t.a and side.to == t.b)
    or (side.from == t.b and side.to == t.c)
    or (side.from == t.c and side.to == t.a)
}

pub spec fn any_has_side(triangles: [Triangle], side: Side) -> Bool {
  any triangle in triangles { has_side(triangle, side) }
}

// Wherever there's no lead or frame, the pane goes on.
pub spec fn stops_only_at_lead(pane: [Triangle], leading: Leading) -> Bool {
  every side: Side {
    if any_has_side(pane, side) and not is_lead_or_frame(side, leading) {
      any_has_side(pane, side.reversed())
    }
  }
}

// These triangles can be lifted out of the rest without breaking any glass.
pub spec fn lifts_out(lifted: [Triangle], glass: [Triangle], leading: Leading) -> Bool {
  every here in glass {
    every there in glass {
      if is_one_sheet(here, there, leading) { lifted.has(here) == lifted.has(there) }
    }
  }
}

pub spec fn is_one_sheet(here: Triangle, there: Triangle, leading: Leading) -> Bool {
  any side: Side {
    has_side(here, side) and has_side(there, side.reversed()) and not is_lead(side, leading)
  }
}

// The pane doesn't jump over lead, since no part of it can be lifted out without the rest.
pub spec fn is_one_piece(pane: [Triangle], glass: [Triangle], leading: Leading) -> Bool {
  every lifted: List<Triangle> {
    if lifts_out(lifted, glass, leading) {
      every here in pane {
        every there in pane { lifted.has(here) == lifted.has(there) }
      }
    }
  }
}
