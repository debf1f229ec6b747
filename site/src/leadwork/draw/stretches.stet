// Tells going over old lead from crossing it, ending on it or branching off it.
import ../../window/grid { Point }
import ../../window/leading { Leading }
import ../../window/routes { Joints, route_between }
import ../../window/strip { Strip }
import ../nearness { is_near }
import ./course { Contact, Course, Step }

// A line that's beside lead for fewer millimeters than this is only passing it.
const shortest_stretch = 20.0

// Lead that leaves a line more steeply than this isn't running along it.
const steepest_drift = 0.1

// Lines that are this close get a joint, so they meet. See `Strip.grazes`.
pub const meeting_gap = 1.0

// The lead that's there already.
pub data OldLead { strips: [Strip], joints: Joints }

pub fn OldLead.of(leading: Leading) -> OldLead {
  OldLead { strips: leading.strips, joints: leading.joints() }
}

// Unbroken old lead that a course goes over, from one end of what they share to the other.
pub data Stretch { contacts: List<Contact> }

pub fn Stretch.start(self) -> Contact { @contacts[0] }
pub fn Stretch.end(self) -> Contact { @contacts[@contacts.size - 1] }

// They're in order, and each reaches farther along the course than the one before.
pub fn shared_stretches(course: Course, lead: OldLead) -> List<Stretch> {
  var found = List<Stretch>(), steps = course.steps_on(lead.strips)
  while not steps.is_empty() {
    var way = longest_way(take_connected(edit steps), lead.joints)
    for _ in 0..2 {
      way.truncate(count_before_branching(way, course, lead))
      way.reverse()
    }

    stretch = Stretch { contacts: way }
    if not stretch.is_only_passing(course, lead.joints) { found.push(stretch) }
  }

  var chosen = List<Stretch>(), reached = 0.0
  loop {
    found.retain(it => it.end().along > reached)
    next = found.min_by(it => (max(it.start().along, reached), -it.end().along)) else return chosen
    reached = next.end().along
    chosen.push(next)
  }
}

// A short stretch still counts if it's short because the course or the lead runs out.
fn Stretch.is_only_passing(self, course: Course, joints: Joints) -> Bool {
  (start, end) = (@start(), @end())
  length = end.along - start.along
  if length >= shortest_stretch { return false }
  if start.lead == end.lead { return true }
  ends_together = [start, end].all(it => {
    course.ends_at(it.along) and (it.gap <= meeting_gap or strips_at(it, joints) != 2)
  })

  if ends_together { return false }
  half = length / 2.0
  is_parallel = (end.gap - start.gap).abs() < half and start.lead.distance(end.lead) > half
  run_out = [start, end].count(it => course.ends_at(it.along) or strips_at(it, joints) == 1)

  // Any line is beside lead for a few millimeters where it ends on it.
  not is_parallel or run_out < (if is_near(half) { 2 } else { 1 })
}

// One at an end of the lead, two partway along it, and more at a fork.
fn strips_at(contact: Contact, joints: Joints) -> Int { joints.get(contact.lead)?.size else 2 }

// Takes out the first step, and all that can be reached from it.
fn take_connected(edit steps: List<Step>) -> List<Step> {
  reached = ways_from(steps[0][0], steps).map(way => way[way.size - 1])
  connected = steps.filter(step => reached.has(step[0]))
  steps.retain(step => not reached.has(step[0]))
  connected
}

// A way to each contact that can be reached, by the fewest steps.
fn ways_from(start: Contact, steps: [Step]) -> List<List<Contact>> {
  var ways: List<List<Contact>> = [[start]], reached: List<Contact> = [start], done = 0
  while done < ways.size {
    for step in steps {
      next = step[1 - (step.find(reached[done]) else continue)]
      if reached.has(next) { continue }
      reached.push(next)
      ways.push(ways[done] + [next])
    }

    done += 1
  }

  ways
}

// The way through these connected steps that covers most of the course.
fn longest_way(steps: [Step], joints: Joints) -> List<Contact> {
  contacts = steps.flat_map(step => step.list())
  (start, end) = (farthest(contacts, -1.0, joints), farthest(contacts, 1.0, joints))
  ways_from(start, steps).first_where(way => way.last() == end)
    else panic("the steps don't connect")
}

// The farthest contact in this direction along the course. A loose end will do if it's almost as
// far, since it would be left as a slit if the line went on from somewhere else.
fn farthest(contacts: [Contact], direction: F64, joints: Joints) -> Contact {
  in_order = contacts.sorted_by(it => (-direction * it.along, strips_at(it, joints) == 2, it.gap))
  (first, last) = (in_order[0], in_order[in_order.size - 1])
  leeway = min(shortest_stretch, (first.along - last.along).abs() / 2.0)
  in_order.first_where(it => {
    is_loose = strips_at(it, joints) == 1 and not it.lead.is_on_frame()
    is_loose and (it.along - first.along).abs() < leeway
  }) else first
}

// How much of the way is left without the contacts at its end where the two are branching apart.
fn count_before_branching(way: [Contact], course: Course, lead: OldLead) -> Int {
  last = way[way.size - 1]
  if course.ends_at(last.along) or strips_at(last, lead.joints) == 1 { return way.size }

  // The way's last few steps may turn off along other lead that crosses both sides of a branch.
  for turning in 1..way.size {
    if (way[turning].along - last.along).abs() >= shortest_stretch { continue }
    if not has_no_corner(way[turning - 1..turning + 1], course, lead) { continue }
    count = count_before_drifting(way[..turning + 1], course, lead)
    if not is_near(way[count - 1].lead.distance(way[turning].lead)) { return count }
  }

  count_before_drifting(way, course, lead)
}

// Goes back from the end of the way to a corner, or to where the two meet after being apart.
fn count_before_drifting(way: [Contact], course: Course, lead: OldLead) -> Int {
  for i in reverse 1..way.size {
    (before, here) = (way[i - 1], way[i])
    if here.gap <= meeting_gap < before.gap { return i + 1 }
    is_steep = here.gap - before.gap > steepest_drift * (here.along - before.along).abs()
    if is_steep and here.gap > meeting_gap { continue }
    if not has_no_corner(way[i - 1..], course, lead) { return i + 1 }
  }

  1
}

fn has_no_corner(way: [Contact], course: Course, lead: OldLead) -> Bool {
  is_straight(course.points_around(way[0].along, way[way.size - 1].along))
    and goes_straight_on(way.map(it => it.lead), lead)
}

// Whether the lead through these points is straight, and stays so for a good way past the last.
fn goes_straight_on(points: [Point], lead: OldLead) -> Bool {
  last = points[points.size - 1]
  exits = lead.strips.filter(strip => strip.touches(last)).flat_map(strip => [strip.from, strip.to])
  lead.joints.any((far, _) => {
    chord = Strip.between(points[0], far) else return false
    far.distance(last) >= shortest_stretch
      and points.all(point => chord.touches(point))
      and exits.any(exit => {
        chord.touches(exit)
          and route_between(exit, far, lead.joints, it => chord.touches(it)) is not none
      })
  })
}

fn is_straight(points: [Point]) -> Bool {
  chord = Strip.between(points[0], points[points.size - 1]) else return false
  points.all(point => chord.touches(point))
}
