// Once lead has been moved onto some legs of a border, this joins up the lines that met it.
import ../../window/grid { Point }
import ../../window/leading { Leading }
import ../../window/panes { cut_panes }
import ../../window/plane { Vec }
import ../../window/routes { joints_of, route_along, route_between }
import ../../window/runs { run_through, strips_held_at }
import ../../window/strip { Strip, strips_through }
import ../blemishes { Stub, is_hidden, loose_ends }
import ../joining { joined_on }
import ../nearness { is_near, is_near_any, nearest_on, not_yet_laid, reach_of_a_join }

// A joint that's nearer than this to a leg would pull the leg's lead aside.
const shortest_tie = 2.0

// A line that crosses a leg within this many millimeters of a joint can do for that joint's tie.
const longest_overshoot = 20.0

// How far off a leg its new lead is looked for. Each joint that's made, even by an earlier tie, can
// nudge that lead by a millimeter, so 1 may miss it. At 3, the old lead that's to be tied to it
// could pass for it.
const slack_of_new_lead = 2

// A joint stays where it is, unless its tie would be too short to lay, or would lie along the
// frame.
pub fn landing_of(joint: Point, legs: [Strip]) -> Point {
  if joint.is_on_frame() {
    ends = joints_of(legs).keys().filter(end => end.is_on_frame())
    end = ends.min_by(it => it.distance_squared(joint)) else return joint
    return if end.distance(joint) <= reach_of_a_join { end } else { joint }
  }

  nearest = nearest_on(legs, joint)
  if nearest.distance(joint) < shortest_tie { nearest } else { joint }
}

// Ties a joint across to the legs' lead, if it has lines left that don't get there by themselves.
pub fn tied(joint: Point, legs: [Strip], leading: Leading) -> Leading {
  lines = strips_held_at(joint, leading)
  if lines.is_empty() or joint.is_on_frame() { return leading }
  joints = leading.joints()
  nearby = legs.filter(leg => Vec.of(joint).distance_to_line(leg.from, leg.to) < longest_overshoot)
  routes = nearby.filter_map(leg => route_along(leg, slack_of_new_lead, joints))
  on_legs = routes.flat_map(route => route)
  is_joined = lines.any(line => on_legs.any(it => line.ends_at(it)) and is_beside(line, legs))
  if on_legs.is_empty() or on_legs.has(joint) or is_joined { return leading }
  landing = nearest_on(routes.flat_map(route => strips_through(route)), joint)
  joined_on(strips_through([joint, landing]), leading)
}

// Takes up what's left beside the `moved` lead, where it now sticks out or closes off a hidden
// pane.
pub fn without_leftovers(
  take leading: Leading,
  moved: [Strip],
  legs: [Strip],
  needed: Set<Strip>,
) -> Leading {
  spare = leading.strips.filter(strip => {
    not needed.has(strip)
      and [strip.from, strip.to].any(end => is_near_any(Vec.of(end), moved))
      and is_beside(strip, legs)
  })

  while not spare.is_empty() {
    hidden = cut_panes(leading).filter(is_hidden).flat_map(pane => pane.edge)
    idle = loose_ends(leading).flat_map(tip => strips_held_at(tip, leading))
      + hidden.filter_map(side => Strip.between(side.from, side.to))
    runs = idle.filter(strip => spare.has(strip)).map(it => run_off_borders(it, leading, needed))
    spare_runs = runs.filter(run => run.all(strip => spare.has(strip)))
    leading = leading.minus(spare_runs.max_by(run => run.sum(Strip.length)) else break)
  }

  leading
}

fn run_off_borders(start: Strip, leading: Leading, needed: Set<Strip>) -> List<Strip> {
  whole = run_through(start, leading)
  run_through(start, leading.only(strip => whole.has(strip) and not needed.has(strip)))
}

// Has the lead at a fork of the borders meet other lead at a `place` beside it, with neither
// sticking out past the other.
pub fn ended_on(place: Point, fork: Point, take leading: Leading) -> Leading {
  joints = leading.joints()
  is_joined = joints_of(strips_held_at(place, leading)).any((end, _) => {
    route_between(fork, end, joints, it => it.distance(fork) <= longest_overshoot) is not none
  })

  if not is_joined { leading = joined_on(strips_through([fork, place]), leading) }
  for tip in loose_ends(leading).filter(it => is_near(it.distance(fork))) {
    run = strips_held_at(tip, leading).flat_map(strip => run_through(strip, leading))
    if run.sum(Strip.length) <= reach_of_a_join { leading = leading.minus(run) }
  }

  leading
}

// New joints can pinch two strips together, so that their corner is left sticking out. A stub
// doesn't count as one if a border that's still to be traced ends at its tip.
pub fn is_pinch(stub: Stub, laid: Leading, before: Leading, borders: Leading) -> Bool {
  legs = borders.strips.filter(leg => leg.ends_at(stub.tip))
  if legs.is_empty() { return not loose_ends(before).has(stub.tip) }
  not_yet_laid(legs, laid, slack: 1).is_empty()
}

fn is_beside(strip: Strip, legs: [Strip]) -> Bool {
  (from, to) = (Vec.of(strip.from), Vec.of(strip.to))
  [0.0, 0.25, 0.5, 0.75, 1.0].all(share => is_near_any(from.toward(to, share), legs))
}
