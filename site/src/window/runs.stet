// Ways to pick out lead that has been laid.
import ./grid { Point }
import ./leading { Leading }
import ./strip { Strip }

// The whole line that a strip is part of, as far as a fork, a loose end or the frame each way.
pub fn run_through(start: Strip, leading: Leading) -> List<Strip> {
  neighbors = leading.joints()
  var run: List<Strip> = [start], ends: List<Point> = [start.from, start.to]
  while ends.pop() is some(end) {
    if end.is_on_frame() or neighbors[end].size != 2 { continue }
    for next in neighbors[end] {
      if Strip.between(end, next) is some(strip) and not run.has(strip) {
        run.push(strip)
        ends.push(next)
      }
    }
  }

  run
}

// The whole lines that these strips are part of, each once, in the order of their first strips.
pub fn runs_of(strips: [Strip], leading: Leading) -> List<List<Strip>> {
  var runs = List<List<Strip>>()
  for strip in strips {
    if not runs.any(run => run.has(strip)) { runs.push(run_through(strip, leading)) }
  }

  runs
}

// The strips that move if you take hold of the lead at this point.
pub fn strips_held_at(grip: Point, leading: Leading) -> List<Strip> {
  leading.strips.filter(strip => strip.touches(grip))
}
