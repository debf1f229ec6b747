// All the lead in a window, and what it's charged. This is the proved core, which only makes
// joints. Choosing what to lay is left to the code in leadwork/.
import ./grid { Point, frame_corners, share_a_frame_side }
import ./routes { Joints, joints_of, link_along_frame }
import ./strip { Strip, nanometers_per_millimeter }
import ./unbroken { holds_together }

// Rounding a joint to the grid nudges its strips, which may then need joints of their own. That
// dies out quickly in practice, but nothing proves that it must.
const max_steps_to_settle = 5000

pub type Leading { pub readonly strips: List<Strip> }
  // No stretch of lead is listed twice, and no strip crosses another without a joint.
  claim every i, a in @strips {
    every j, b in @strips { i == j or not (a.overlaps(b) or a.crosses(b)) }
  }
  // The frame comes free, so no lead lies along it.
  claim every strip in @strips { not share_a_frame_side(strip.from, strip.to) }
  claim is_settled(@strips)

// No strip needs another joint, so laying them afresh wouldn't nudge any.
pub spec fn is_settled(strips: [Strip]) -> Bool {
  every i, a in strips {
    not share_a_frame_side(a.from, a.to) and every j, b in strips { i == j or not clash(a, b) }
  }
}

pub fn Leading.new() -> Leading { Leading { strips: [] } }

// The lead that's charged, to the nearest millimeter.
pub fn Leading.millimeters(self) -> Int {
  // Each strip is counted once, and only the total is rounded.
  claim (result * 1_000_000 - @strips.sum(Strip.nanometers)).abs() <= 500_000

  (@strips.sum(Strip.nanometers) + nanometers_per_millimeter / 2) / nanometers_per_millimeter
}

// All lead is laid through here. This is none if it won't settle.
pub fn Leading.settled_with(self, lines: [Strip]) -> Leading? {
  // However its joints nudge it, each line is laid from end to end, and no old lead is broken.
  claim if result is some(laid) { holds_together(laid.strips, @strips + lines) }

  // Lines that need no joints are laid just as they are.
  claim if is_settled(@strips + lines) { result is some(laid) and laid.strips == @strips + lines }

  var laid = copy self
  for at, line in lines {
    invariant holds_together(laid.strips, @strips + lines[..at])
    invariant if is_settled(@strips + lines) { laid.strips == @strips + lines[..at] }

    if not laid.settle(line) { return none }
  }

  laid
}

fn Leading.settle(edit self, line: Strip) -> Bool {
  claim if is_clear_of(line, old @strips) { result and @strips == old @strips + [line] }
  claim if result { holds_together(@strips, old @strips + [line]) }

  var waiting = @fit(line)
  for step in 0..max_steps_to_settle {
    invariant holds_together(@strips + waiting, old @strips + [line])
    invariant if is_clear_of(line, old @strips) {
      step == 0 and waiting.is_empty() and @strips == old @strips + [line]
    }

    piece = waiting.pop() else return true
    waiting.append(@fit(piece))
  }

  false
}

// Lays the piece if nothing is in its way. Otherwise it lifts the strip that's in the way, and
// returns the parts of both, to be laid again.
fn Leading.fit(edit self, piece: Strip) -> List<Strip> {
  claim holds_together(@strips + result, old @strips + [piece])
  claim if is_clear_of(piece, old @strips) {
    result.is_empty() and @strips == old @strips + [piece]
  }

  if share_a_frame_side(piece.from, piece.to) { return [] }
  in_the_way = @strips.find_where(strip => clash(strip, piece)) else {
    @strips.push(piece)
    return []
  }

  if @strips[in_the_way] == piece { return [] }
  lifted = @strips.swap_remove(in_the_way)
  joint = joint_between(lifted, piece)
  parts = piece.by_way_of(joint) + lifted.by_way_of(joint)
  prove holds_together(parts, [piece, lifted])
  prove every strip in old @strips { strip == lifted or @strips.has(strip) }
  parts
}

spec fn is_clear_of(line: Strip, strips: [Strip]) -> Bool {
  not share_a_frame_side(line.from, line.to) and every strip in strips { not clash(strip, line) }
}

fn clash(a: Strip, b: Strip) -> Bool {
  if a.to.x + 1 < b.from.x or b.to.x + 1 < a.from.x { return false }
  a.overlaps(b)
    or a.crosses(b)
    or a.grazes(b.from)
    or a.grazes(b.to)
    or b.grazes(a.from)
    or b.grazes(a.to)
}

// Two different strips that overlap always graze, so those that clash and don't graze must cross.
fn joint_between(a: Strip, b: Strip) -> Point {
  claim if frame_corners.has(result) { a.ends_at(result) or b.ends_at(result) }

  [a.from, a.to, b.from, b.to].first_where(end => a.grazes(end) or b.grazes(end)) else a.crossing(b)
}

pub fn Leading.minus(self, lifted: [Strip]) -> Leading {
  claim result.strips == @strips.filter(strip => not lifted.has(strip))

  @only(strip => not lifted.has(strip))
}

pub fn Leading.only(self, is_kept: fn(Strip) -> Bool) -> Leading {
  Leading { strips: @strips.filter(is_kept) }
}

// Whether they have the same strips, in any order.
pub fn Leading.is_same_as(self, other: Leading) -> Bool { Set.of(@strips) == Set.of(other.strips) }

pub fn Leading.joints(self) -> Joints { joints_of(@strips) }

// The joints by which to look for routes along these lines, which may follow the frame too.
pub fn Leading.joints_for(self, lines: [Strip]) -> Joints {
  var joints = @joints()
  ends = lines.flat_map(line => [line.from, line.to])
  link_along_frame(edit joints, joints.keys() + ends + frame_corners.list())
  joints
}
