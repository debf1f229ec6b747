// Puts lead on a pattern's borders, and takes up the lead that ran along them. A leg is one of the
// straight strips that a border is made of.
import ../../window/leading { Leading }
import ../../window/measure { millimeters_off }
import ../../window/plane { Vec }
import ../../window/routes { joints_of, route_along }
import ../../window/strip { Strip, strips_through }
import ../blemishes { without_stubs }
import ../joining { joined_on }
import ../nearness { is_near_any, most_nudge, nearest_on, reach_of_a_join }
import ./alongside { divided }
import ./hidden_borders { hidden_beside }
import ./rejoining { ended_on, is_pinch, landing_of, tied, without_leftovers }

const max_passes = 12

// The `legs` are some of those of the `borders`. New joints nudge the lead, which can leave a
// little more to do. So this goes on until it's back at lead that it has seen, which is where a
// second tracing would end too. If that never happens, the lead is left as it was.
pub fn traced(legs: [Strip], take leading: Leading, borders: Leading) -> Leading {
  var seen: List<Leading> = [leading]
  for pass in 0..max_passes {
    next = traced_once(legs, seen[pass], borders)
    if seen.find_where(it => it.is_same_as(next)) is some(first) { return seen[first] }
    seen.push(next)
  }

  seen[0]
}

fn traced_once(picked: [Strip], leading: Leading, borders: Leading) -> Leading {
  legs = picked.list() + hidden_beside(picked, leading, borders).flat_map(border => border)
  moved = moved_onto(legs, leading, borders)
  joined = joined_at_forks(legs, moved, borders)
  without_stubs(joined, stub => is_pinch(stub, joined, leading, borders))
}

// Where the legs end on a border that isn't being traced, they have to meet any lead that stands in
// for that one.
fn joined_at_forks(legs: [Strip], take leading: Leading, borders: Leading) -> Leading {
  placement = Placement.of(leading, borders)
  others = leading.strips.filter(strip => not placement.strips.has(strip))
  untraced = borders.minus(legs).strips.filter(leg => not placement.leaded_legs.has(leg))
  for fork in joints_of(legs).keys().filter(joint => untraced.any(leg => leg.ends_at(joint))) {
    met = Set.of(
      untraced.filter(leg => Vec.of(fork).distance_to_line(leg.from, leg.to) <= reach_of_a_join)
    )
    stand_ins = others.filter(strip => {
      is_near_any(Vec.of(fork), [strip])
        and not divided(strip, borders.strips, met, placement.leaded_legs).along.is_empty()
    })

    if not stand_ins.is_empty() {
      leading = ended_on(nearest_on(stand_ins, fork), fork, leading)
    }
  }

  leading
}

fn moved_onto(legs: [Strip], leading: Leading, borders: Leading) -> Leading {
  placement = Placement.of(leading, borders)
  bare = legs.filter(leg => not placement.leaded_legs.has(leg))
  wanted = Set.of(legs)
  divisions = leading.strips
    .filter(strip => not placement.strips.has(strip))
    .map(strip => divided(strip, borders.strips, wanted, placement.leaded_legs))
  along = divisions.flat_map(division => division.along)
  if along.is_empty() { return joined_on(bare, leading) }

  // The lead that's on a border already holds its joints where they are.
  kept = leading.only(strip => placement.strips.has(strip))
  held = kept.joints()
  landings = Map.of(
    joints_of(along).keys(),
    it => (it, if held.has(it) { it } else { landing_of(it, legs) }),
  )
  rest = divisions.flat_map(division => division.rest).flat_map(strip => {
    strips_through([strip.from, strip.to].map(end => landings.get(end) else end))
  })

  var laid = joined_on(bare + rest, leading.only(it => placement.strips.has(it) or rest.has(it)))

  // A joint on a border's own lead needs no tie, unless that lead stops there.
  stops = joints_of(borders.strips.filter(leg => not placement.leaded_legs.has(leg)))
  for _, joint in landings {
    if stops.has(joint) or not held.has(joint) { laid = tied(joint, legs, laid) }
  }

  without_leftovers(laid, along, legs, needed_by(borders, laid))
}

// The lead that comes nearest to each leg, however new joints have nudged it.
fn needed_by(borders: Leading, leading: Leading) -> Set<Strip> {
  joints = leading.joints()
  Set.of(borders.strips.flat_map(leg => {
    for slack in 0..=most_nudge {
      if route_along(leg, slack, joints) is some(route) { return strips_through(route) }
    }

    []
  }))
}

// The legs that have lead of their own, and all of that lead.
data Placement { leaded_legs: Set<Strip>, strips: Set<Strip> }

// A joint has to be on the grid, so one with other lead may be a millimeter off the leg.
fn Placement.of(leading: Leading, borders: Leading) -> Placement {
  joints = leading.joints()
  var routes =
    Map.of_pairs(borders.strips.filter_map(leg => (leg, try route_along(leg, 1, joints))))
  close = Set.of(routes.values().flat_map(route => strips_through(route)))
  met = leading.only(strip => not close.has(strip)).joints()
  routes.retain((leg, route) => {
    route.all(joint => met.has(joint) or millimeters_off(joint, leg.from, leg.to) == 0)
  })

  Placement {
    leaded_legs: Set.of(routes.keys()),
    strips: Set.of(routes.values().flat_map(route => strips_through(route))),
  }
}
