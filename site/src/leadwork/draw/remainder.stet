// Works out what's left to lay of lines that go over old lead, and where that joins on.
import ../../window/grid { Point, frame_corners }
import ../../window/leading { Leading }
import ../../window/plane { Vec }
import ../../window/routes { joints_of, link_along_frame, route_along, route_between }
import ../../window/strip { Strip, strips_through }
import ../joining { jointed_for }
import ../nearness { is_near, most_nudge, nearest_on, nearest_strip, not_yet_laid }
import ./course { Course, courses_of }
import ./stretches { OldLead, Stretch, meeting_gap, shared_stretches }

// New lead that begins to one side of its course is back on it after this many millimeters. If it
// stayed to one side, its joints could nudge it too far off to count when the line is drawn again.
const ramp_length = 30.0

// This is none if the lines should be laid just as they are. `untraced` has the borders that the
// lines may be meant to end on.
pub fn remainder_of(lines: [Strip], lead: OldLead, untraced: [Strip]) -> List<Strip>? {
  courses = courses_of(lines, lead.joints)
  ends = Set.of(courses.flat_map(it => [it.start(), it.end()]))
  met = courses_of(untraced, lead.joints).filter(it => ends.has(it.start()) or ends.has(it.end()))
  moved = moved_ends(courses + met.filter(it => not courses.has(it)), lead)
  rest = courses.flat_map(course => rest_of(course, moved, lead))
  if Set.of(rest) == Set.of(lines) { none } else { rest }
}

// Whether going over these lines would find nothing more to lay than a tie.
pub fn are_covered(lines: [Strip], leading: Leading) -> Bool {
  new = not_yet_laid(lines, leading)
  (remainder_of(new, OldLead.of(leading), []) else new).all(strip => is_near(strip.length()))
}

fn rest_of(course: Course, moved: Map<Point, Point>, lead: OldLead) -> List<Strip> {
  shared = shared_stretches(course, lead)
  (legs, gaps) = (strips_through(course.points), gaps_in(course, shared, moved))

  // A mere dab can lie on old lead, and be too short to show that it runs along it.
  if shared.is_empty() and gaps == legs and not is_near(course.length()) { return legs }
  gaps.flat_map(gap => bridge(gap, legs, lead.strips))
}

// Where old lead stands in for the end of a course, all that ends there has to end on that lead.
fn moved_ends(courses: [Course], lead: OldLead) -> Map<Point, Point> {
  var ends = List<Point>()
  for course in courses {
    for stretch in shared_stretches(course, lead) {
      if stretch.start().along == 0.0 { ends.push(course.start()) }
      if stretch.end().along == course.length() { ends.push(course.end()) }
    }
  }

  Map.of(ends.filter(end => not end.is_on_frame()), end => (end, stand_in_for(end, lead)))
}

// A nearby joint, and above all a fork or a loose end, is better than the very nearest place, which
// could leave a stub beyond it.
fn stand_in_for(end: Point, lead: OldLead) -> Point {
  strip = nearest_strip(lead.strips, end)
  nearby = lead.joints.keys().filter(joint => is_near(joint.distance(end)))
  on_same_lead = nearby.filter(joint => {
    [strip.from, strip.to].any(to => {
      route_between(joint, to, lead.joints, it => nearby.has(it)) is not none
    })
  })

  best = on_same_lead.min_by(joint => (lead.joints[joint].size == 2, joint.distance_squared(end)))
  best else nearest_on([strip], end)
}

// The parts of the course before, between and after the stretches, with their ends on those.
fn gaps_in(course: Course, shared: [Stretch], moved: Map<Point, Point>) -> List<Strip> {
  var gaps = List<Strip>(), from = moved.get(course.start()) else course.start(), reached = 0.0
  for stretch in shared {
    start = stretch.start()
    beside = strips_through(stretch.contacts.map(contact => contact.lead))
    to = if start.along < reached { nearest_on(beside, from) } else { start.lead }
    gaps.append(strips_through([from].list() + course.points_between(reached, start.along) + [to]))
    (from, reached) = (stretch.end().lead, stretch.end().along)
  }

  end = moved.get(course.end()) else course.end()
  gaps + strips_through([from].list() + course.points_between(reached, course.length()) + [end])
}

// The lead that it takes to close a gap in the course that has these legs.
fn bridge(gap: Strip, legs: [Strip], lead: [Strip]) -> List<Strip> {
  ramps = [(gap.from, gap.to), (gap.to, gap.from)].filter_map(((end, other)) => {
    is_on_course = end.distance(nearest_on(legs, end)) <= meeting_gap
    if is_on_course or gap.length() < 2.0 * ramp_length { return none }
    nearest_on(legs, Vec.of(end).toward(Vec.of(other), ramp_length / gap.length()).rounded())
  })

  if ramps.is_empty() and is_bridged(gap, nearest_strip(legs, gap.from), lead) { return [] }
  strips_through([gap.from].list() + ramps + [gap.to])
}

// Whether a strip across this gap would only hide a pane between itself and the old lead. Two lines
// that run side by side may meet a long way off, so the search goes on past the ends of the leg.
fn is_bridged(gap: Strip, leg: Strip, lead: [Strip]) -> Bool {
  for end in [gap.from, gap.to] {
    if not end.is_on_frame() and not lead.any(strip => strip.touches(end)) { return false }
  }

  var joints = joints_of(jointed_for([gap], lead))
  link_along_frame(edit joints, joints.keys() + [gap.from, gap.to] + frame_corners.list())
  in_line = route_between(gap.from, gap.to, joints, joint => {
    gap.ends_at(joint) or is_near(leg.distance_aside(joint))
  })

  in_line is not none or route_along(gap, most_nudge, joints) is not none
}
