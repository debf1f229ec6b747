// Lays strips that are meant to end on old lead, so that they all do.
import ../window/leading { Leading }
import ../window/routes { joints_of }
import ../window/strip { Strip, strips_through }

// If they won't settle, none is laid.
pub fn joined_on(new: [Strip], leading: Leading) -> Leading {
  (present, wanted) = (Set.of(leading.strips), Set.of(jointed_for(new, leading.strips) + new))
  kept = leading.only(strip => wanted.has(strip))
  kept.settled_with(wanted.keys().filter(strip => not present.has(strip))) else copy leading
}

// The old lead, with a joint wherever one of these strips ends on it. If they were made one at a
// time, the first could nudge the lead away from the second.
pub fn jointed_for(new: [Strip], lead: [Strip]) -> List<Strip> {
  ends = joints_of(new).keys()
  lead.flat_map(strip => {
    on_it = ends.filter(end => strip.grazes(end)) + [strip.from, strip.to]
    strips_through(on_it.sorted_by(point => point.distance_squared(strip.from)))
  })
}
