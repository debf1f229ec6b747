// Draw lays straight lines, but for the stretches where they go over old lead. Where new lead joins
// what it went over, rounding can leave a few millimeters that nobody drew. So this tries other
// ways to make such a join, and keeps the neatest.
import ../../window/grid { Point }
import ../../window/leading { Leading }
import ../../window/panes { cut_panes }
import ../../window/routes { Joints, joints_of, route_between }
import ../../window/runs { strips_held_at }
import ../../window/strip { Strip }
import ../blemishes { is_hidden, loose_ends, stubs_in, tiny_slits, without_stubs }
import ../joining { joined_on }
import ../nearness { is_near, not_yet_laid, reach_of_a_join }
import ../pegging { laid_on_course, laid_whole }
import ./remainder { are_covered, remainder_of }
import ./stretches { OldLead }

// A line that ends at a fork of the `borders` is joined to any lead that stands in for them there.
pub fn drawn(lines: [Strip], leading: Leading, borders: Leading) -> Leading {
  (new, untraced) = (not_yet_laid(lines, leading), not_yet_laid(borders.strips, leading))
  awaited = joints_of(untraced.filter(border => not new.has(border))).keys()
  job = Job { lines: new, before: copy leading, awaited }
  rest = remainder_of(new, OldLead.of(leading), untraced) else return laid_as_drawn(job)
  if rest.is_empty() { copy leading } else { laid_neatly(rest, job) }
}

// `lines` are to be added to the lead that was there `before`. `awaited` has the joints of the
// borders that are still to be traced, since lead that divides nothing yet may be needed there.
data Job { lines: [Strip], before: Leading, awaited: List<Point> }

fn Job.is_unfinished_at(self, place: Point) -> Bool {
  @awaited.any(joint => joint.distance(place) <= reach_of_a_join)
}

// What comes of laying a plan. Each blemish is given by its corners.
data Outcome {
  plan: List<Strip>,
  laid: Leading,
  covers_lines: Bool,
  panes_on_show: Int,
  blemishes: List<List<Point>>,
}

// Lines that go over nothing are laid just as they are. But their joints can pinch two strips
// together, so that a place on the old lead is left sticking out, and that's cut off.
fn laid_as_drawn(job: Job) -> Leading {
  without_new_stubs(laid_whole(job.lines, job.before), job, tip => {
    not strips_held_at(tip, job.before).is_empty() and not loose_ends(job.before).has(tip)
  })
}

// `rest` has the parts of the lines that have no lead along them.
fn laid_neatly(rest: [Strip], job: Job) -> Leading {
  var best = Outcome.of(rest, job)
  loop {
    others = other_plans(best, job).map(it => Outcome.of(it, job))
    neater = others.filter(it => it.mess() < best.mess() and it.panes_on_show >= best.panes_on_show)
    best = neater.min_by(Outcome.mess) else return without_new_stubs(best.laid, job, _ => true)
  }
}

fn Outcome.of(plan: [Strip], job: Job) -> Outcome {
  laid = laid_on_course(plan, job.lines, job.before, pegged => joined_on(pegged, job.before))
  panes = cut_panes(laid)
  var blemishes = panes.filter(is_hidden).map(pane => pane.edge.map(side => side.from))
  panes_on_show = panes.size - blemishes.size
  for end in loose_ends(laid) { blemishes.push([end]) }
  for slit in tiny_slits(panes) { blemishes.push([slit.from, slit.to]) }
  Outcome {
    plan: plan.list(),
    covers_lines: are_covered(job.lines, laid),
    laid,
    panes_on_show,
    blemishes,
  }
}

// Lead that has been nudged out of its line's reach is worse than any number of blemishes.
fn Outcome.mess(self) -> (Bool, Int) { (not @covers_lines, @blemishes.size) }

fn Outcome.is_messy_at(self, join: Point) -> Bool {
  not @covers_lines
    or @blemishes.any(corners => corners.any(it => it.distance(join) <= reach_of_a_join))
}

// Each of these leaves out a tie at the end of a line, or moves a join to a joint that's beside it.
fn other_plans(outcome: Outcome, job: Job) -> List<List<Strip>> {
  var plans = List<List<Strip>>()
  (plan, old_joints) = (outcome.plan, job.before.joints())
  for join in joints_of(plan).keys().filter(it => outcome.is_messy_at(it)) {
    for tie in plan.filter(strip => is_spare_tie(strip, join, job)) {
      plans.push(plan.filter(it => it != tie))
    }

    for joint in joints_beside(join, old_joints, job) { plans.push(moved(plan, join, joint)) }
  }

  plans
}

// A line that's no more than a tie was drawn on purpose.
fn is_spare_tie(strip: Strip, end: Point, job: Job) -> Bool {
  is_tie = strip.ends_at(end) and is_near(strip.length()) and not job.lines.has(strip)
  is_tie and job.lines.any(line => line.ends_at(end)) and not job.is_unfinished_at(end)
}

// The old joints that a join can move to, and still hold all that it holds now.
fn joints_beside(join: Point, old_joints: Joints, job: Job) -> List<Point> {
  nearby = old_joints.keys().filter(joint => is_near(joint.distance(join)))
  held = strips_held_at(join, job.before).flat_map(strip => [strip.from, strip.to])
  nearby.filter(joint => {
    if joint == join or (join.is_on_frame() and not joint.is_on_frame()) { return false }
    if held.is_empty() { return not job.is_unfinished_at(join) }
    held.any(end => route_between(end, joint, old_joints, it => nearby.has(it)) is not none)
  })
}

fn moved(plan: [Strip], join: Point, to: Point) -> List<Strip> {
  plan.filter_map(strip => {
    ends = [strip.from, strip.to].map(end => if end == join { to } else { end })
    Strip.between(ends[0], ends[1])
  })
}

// A stub stays if it was there already, or if a border that's still to be traced may need it.
fn without_new_stubs(laid: Leading, job: Job, may_cut: fn(Point) -> Bool) -> Leading {
  old_stubs = stubs_in(job.before)
  without_stubs(laid, stub => {
    may_cut(stub.tip) and not old_stubs.has(stub) and not job.is_unfinished_at(stub.tip)
  })
}
