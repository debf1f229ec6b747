// How near lead has to be to count as the same lead. Draw and Trace go by the same measures.
import ../window/grid { Point }
import ../window/leading { Leading }
import ../window/plane { Vec, nearest_whole }
import ../window/routes { route_along }
import ../window/strip { Strip }

// Lead that stays within this many millimeters of a line counts as that line.
pub const most_nudge = 3

// Two lines that meet may each have been nudged, so all that's this near to where they meet is part
// of their join.
pub const reach_of_a_join = F64(2 * most_nudge)

pub fn is_near(distance: F64) -> Bool { nearest_whole(distance) <= most_nudge }

pub fn is_near_any(place: Vec, strips: [Strip]) -> Bool {
  strips.any(strip => is_near(place.distance_to_line(strip.from, strip.to)))
}

pub fn nearest_strip(strips: [Strip], point: Point) -> Strip {
  strips.min_by(it => Vec.of(point).distance_to_line(it.from, it.to)) else panic("no strips")
}

pub fn nearest_on(strips: [Strip], point: Point) -> Point {
  strip = nearest_strip(strips, point)
  Vec.of(point).nearest_on(strip.from, strip.to).rounded()
}

// A line that has been nudged by its joints is still that line. If it were laid again, the copy
// would lie right beside it, and be charged too.
pub fn not_yet_laid(lines: [Strip], leading: Leading, slack: Int = most_nudge) -> List<Strip> {
  if leading.strips.is_empty() or lines.is_empty() { return lines.list() }
  joints = leading.joints_for(lines)
  lines.filter(line => route_along(line, slack, joints) is none)
}
