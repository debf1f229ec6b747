// Bend takes up the strips that are held, and lays them again to where they were pulled.
import ../window/grid { Point }
import ../window/leading { Leading }
import ../window/runs { strips_held_at }
import ../window/strip { Strip }
import ./pegging { laid_whole }

// Pulls a joint, or the middle of a strip, to a new place.
pub fn bend(leading: Leading, grip: Point, to: Point) -> Leading {
  if grip == to { return leading }
  held = strips_held_at(grip, leading)
  far_ends = held.flat_map(strip => [strip.from, strip.to]).filter(end => end != grip)
  laid_whole(far_ends.filter_map(end => Strip.between(end, to)), leading.minus(held))
}
