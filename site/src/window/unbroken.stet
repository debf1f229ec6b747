// What it means for lead to be unbroken. Nothing here runs: it's for the prover.
import ./grid { Point, frame_corners, share_a_frame_side }
import ./strip { Strip }

// An attempt to pull the window in two. The frame is sawn through at some of its corners, and some
// of the points are pulled away from the rest.
pub data Tear { sawn: List<Point>, pulled: List<Point> }

// The `lead` joins the ends of each of the `lines`, since they can't be pulled apart without
// snapping it. It may go along the frame, but not round a corner where no line ends.
pub spec fn holds_together(lead: [Strip], lines: [Strip]) -> Bool {
  every tear: Tear {
    if is_possible(tear) and misses(tear, lines) {
      misses(tear, lead) and if snaps_any(tear, lines) { snaps_any(tear, lead) }
    }
  }
}

pub spec fn is_possible(tear: Tear) -> Bool {
  (every corner in tear.sawn { frame_corners.has(corner) }) and every a: Point {
    every b: Point {
      if share_a_frame_side(a, b) and parts(tear, a, b) { tear.sawn.has(a) or tear.sawn.has(b) }
    }
  }
}

pub spec fn parts(tear: Tear, a: Point, b: Point) -> Bool {
  tear.pulled.has(a) != tear.pulled.has(b)
}

pub spec fn snaps_any(tear: Tear, strips: [Strip]) -> Bool {
  any strip in strips { parts(tear, strip.from, strip.to) }
}

// The saw doesn't touch any of the strips.
pub spec fn misses(tear: Tear, strips: [Strip]) -> Bool {
  every strip in strips {
    not tear.sawn.has(strip.from) and not tear.sawn.has(strip.to)
  }
}
