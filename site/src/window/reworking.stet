// Ways to pick out and reshape lead that has been laid.
import ./grid { Point }
import ./leading { Leading }
import ./strip { Strip }

// The whole line that a strip is part of, as far as a fork, a loose end or the frame each way.
pub fn run_through(start: Strip, leading: Leading) -> List<Strip> {
  neighbors = leading.joints()
  var run: List<Strip> = [start], ends: List<Point> = [start.from, start.to]
  while ends.pop() is some(end) {
    if end.is_on_frame() or neighbors[end].size != 2 { continue }
    for next in neighbors[end] {
      if Strip.between(end, next) is some(strip) and not run.has(strip) {
        run.push(strip)
        ends.push(next)
      }
    }
  }

  run
}

// The strips that move if you take hold of the lead at this point.
pub fn strips_held_at(grip: Point, leading: Leading) -> List<Strip> {
  leading.strips.filter(strip => strip.touches(grip))
}

// Pulls a joint, or the middle of a strip, to a new place.
pub fn bend(leading: Leading, grip: Point, to: Point) -> Leading {
  if grip == to { return leading }
  held = strips_held_at(grip, leading)
  far_ends = held.flat_map(strip => [strip.from, strip.to]).filter(end => end != grip)
  leading.minus(held).plus(far_ends.filter_map(end => Strip.between(end, to)))
}
