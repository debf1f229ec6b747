// A line that's about to be laid, and the places where it's near old lead.
import ../../window/grid { Point }
import ../../window/plane { Vec }
import ../../window/routes { Joints, joints_of }
import ../../window/strip { Strip, strips_through }
import ../nearness { is_near, most_nudge }

// One drag makes a course of one straight leg, and lines that are laid together may make one of
// many. `marks` has how far along the course each point is.
pub data Course { points: List<Point>, marks: List<F64> }

// A place on old lead, with how far `along` the course it is, and the `gap` between the two there.
pub data Contact { lead: Point, along: F64, gap: F64 }

// Two contacts with straight lead between them, which is therefore near the course all the way.
pub type Step = [Contact; 2]

fn Course.new(take points: List<Point>) -> Course {
  var marks: List<F64> = [0.0]
  for i in 1..points.size { marks.push(marks[i - 1] + points[i - 1].distance(points[i])) }
  Course { points, marks }
}

// Joins lines end to end, as far as a fork, the frame or a joint of the old lead each way.
pub fn courses_of(lines: [Strip], old_joints: Joints) -> List<Course> {
  neighbors = joints_of(lines)
  var left = lines.reversed(), courses = List<Course>()
  while left.pop() is some(line) {
    var points: List<Point> = [line.from, line.to]
    for _ in 0..2 {
      loop {
        end = points[points.size - 1]
        if end.is_on_frame() or old_joints.has(end) or neighbors[end].size != 2 { break }
        next = left.remove(left.find_where(it => it.ends_at(end)) else break)
        points.push(if next.from == end { next.to } else { next.from })
      }

      points.reverse()
    }

    courses.push(Course(points))
  }

  courses
}

pub fn Course.start(self) -> Point { @points[0] }
pub fn Course.end(self) -> Point { @points[@points.size - 1] }
pub fn Course.length(self) -> F64 { @marks[@marks.size - 1] }
pub fn Course.ends_at(self, along: F64) -> Bool { along == 0.0 or along == @length() }

fn Course.end_nearest(self, point: Point) -> Point {
  if point.distance_squared(@start()) < point.distance_squared(@end()) { @start() } else { @end() }
}

pub fn Course.points_between(self, from: F64, to: F64) -> List<Point> {
  var between = List<Point>()
  for i, mark in @marks {
    if from < mark < to { between.push(@points[i]) }
  }

  between
}

// The points between these two places, and the next one beyond each.
pub fn Course.points_around(self, a: F64, b: F64) -> [Point] {
  first = @marks.find_last_where(mark => mark < min(a, b)) else 0
  last = @marks.find_where(mark => mark > max(a, b)) else (@points.size - 1)
  @points[first..last + 1]
}

pub fn Course.steps_on(self, lead: [Strip]) -> List<Step> {
  var steps = List<Step>()
  for index, leg in strips_through(@points) {
    for strip in lead {
      if strip.to.x + most_nudge < leg.from.x or leg.to.x + most_nudge < strip.from.x { continue }
      at_ends = @contacts_at(index, strip) + @contacts_at(index + 1, strip)
      contacts = (at_ends + @contacts_along(index, leg, strip)).sorted_by(contact => contact.along)
      for i in 1..contacts.size { steps.push([contacts[i - 1], contacts[i]]) }
    }
  }

  steps
}

// Where the strip is near one of the course's points.
fn Course.contacts_at(self, index: Int, strip: Strip) -> List<Contact> {
  point = @points[index]
  nearest = Vec.of(point).nearest_on(strip.from, strip.to)
  gap = nearest.distance(Vec.of(point))
  if not is_near(gap) { return [] }

  // A joint that's near an end of the course may be where that end was bent to.
  joints = [strip.from, strip.to].filter(joint => {
    @end_nearest(joint) == point and is_near(joint.distance(point))
  })

  ([nearest.rounded()].list() + joints).map(lead => Contact { lead, along: @marks[index], gap })
}

// Where the strip crosses one of the course's legs, or ends near it.
fn Course.contacts_along(self, index: Int, leg: Strip, strip: Strip) -> List<Contact> {
  var places: List<Point> = [strip.from, strip.to]

  // Strips that graze meet there, and not where they cross. See `joint_between`.
  is_grazed = [strip.from, strip.to, leg.from, leg.to].any(it => strip.grazes(it) or leg.grazes(it))
  if strip.crosses(leg) and not is_grazed { places.push(strip.crossing(leg)) }
  places.filter_map(lead => {
    nearest = Vec.of(lead).nearest_on(leg.from, leg.to)
    distance = nearest.distance(Vec.of(lead))
    if not is_near(distance) { return none }
    along = @marks[index] + nearest.distance(Vec.of(@points[index]))

    // Lead that's straight ahead of the course's end hasn't drifted from it.
    Contact { lead, along, gap: if @ends_at(along) { leg.distance_aside(lead) } else { distance } }
  })
}
