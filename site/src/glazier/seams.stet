// Lead bends easily, so a straight seam from frame to frame is a hinge, even if its ends are
// hooked.
import ../window/grid { Point, share_a_frame_side, window_height, window_width }
import ../window/leading { Leading }
import ../window/measure { is_within }
import ../window/routes { Joints, has_links_of, is_linked, route_along }
import ../window/strip { Strip, joins, nanometers_per_millimeter, strips_through }
import ./limits { seam_margin, seam_slack }

// `joints` follows the lead from one end of `fold` to the other.
pub data Seam { fold: Strip, joints: List<Point> }

// Two seams are one if they part for no more than this many millimeters, away from the frame.
const longest_parting = 40

pub fn is_frame_to_frame(fold: Strip) -> Bool {
  fold.from.is_on_frame() and fold.to.is_on_frame() and not share_a_frame_side(fold.from, fold.to)
}

pub fn is_nearly_across(fold: Strip) -> Bool {
  fold.from.x <= seam_margin and fold.to.x >= window_width - seam_margin
}

fn is_nearly_down(fold: Strip) -> Bool {
  min(fold.from.y, fold.to.y) <= seam_margin
    and max(fold.from.y, fold.to.y) >= window_height - seam_margin
}

// The lead doesn't just stop at this end.
spec fn is_joint(end: Point, leading: Leading) -> Bool {
  end.is_on_frame() or any a in leading.strips {
    any b in leading.strips { a != b and a.ends_at(end) and b.ends_at(end) }
  }
}

// Unbroken lead between two joints, with none on the way that wanders far enough. The two are on
// different sides of the frame, or within 20 mm of opposite sides.
pub spec fn is_true_seam(seam: Seam, leading: Leading) -> Bool {
  Seam { fold, joints } = seam
  (from, to) = (fold.from, fold.to)
  ((from.is_on_frame() and to.is_on_frame() and not share_a_frame_side(from, to))
      or (min(from.x, to.x) <= 20 and max(from.x, to.x) >= 460)
      or (min(from.y, to.y) <= 20 and max(from.y, to.y) >= 580))
    and is_joint(from, leading)
    and is_joint(to, leading)
    and joints.size > 1
    and joints[0] == fold.from
    and joints[joints.size - 1] == fold.to
    and every i in 1..joints.size {
      is_within(seam_slack, joints[i], fold.from, fold.to)
        and any strip in leading.strips { joins(strip, joints[i - 1], joints[i]) }
    }
}

// Each seam is real, and wherever the window could fold, that seam is reported or another that's
// the same lead. None repeats an earlier one.
pub spec fn are_the_seams(seams: [Seam], leading: Leading) -> Bool {
  (every seam in seams { is_true_seam(seam, leading) })
    and (every seam: Seam { is_reported_if_true(seam, seams, leading) })
    and every later in 0..seams.size {
      every earlier in 0..later { not seams[later].repeats(seams[earlier]) }
    }
}

pub spec fn is_reported_if_true(seam: Seam, reported: [Seam], leading: Leading) -> Bool {
  if is_true_seam(seam, leading) {
    any twin: Seam {
      twin.fold == seam.fold and is_true_seam(twin, leading) and is_listed(twin, reported)
    }
  }
}

pub spec fn is_listed(seam: Seam, listed: [Seam]) -> Bool {
  any found in listed { found == seam or seam.repeats(found) }
}

pub fn Seam.repeats(self, other: Seam) -> Bool {
  (own, others) = (strips_through(@joints), strips_through(other.joints))
  apart = own.filter(strip => not others.has(strip) and not is_by_one_side(strip))
  own.any(strip => others.has(strip))
    and apart.sum(Strip.nanometers) <= longest_parting * nanometers_per_millimeter
}

fn is_by_one_side(strip: Strip) -> Bool {
  strip.to.x <= seam_margin
    or strip.from.x >= window_width - seam_margin
    or max(strip.from.y, strip.to.y) <= seam_margin
    or min(strip.from.y, strip.to.y) >= window_height - seam_margin
}

fn is_in_margin(point: Point) -> Bool {
  min(point.x, window_width - point.x) <= seam_margin
    or min(point.y, window_height - point.y) <= seam_margin
}

// Of those that are one seam, the longest is shown, and above all one that reaches the frame.
pub fn find_seams(leading: Leading) -> List<Seam> {
  claim are_the_seams(result, leading)

  all = every_seam(leading)
  in_order = all.sorted_by(
    it => (not is_frame_to_frame(it.fold), -it.fold.from.distance_squared(it.fold.to))
  )
  var seams = List<Seam>()
  for at, seam in in_order {
    invariant every done in in_order[..at] { is_listed(done, seams) }

    if not seams.any(found => seam.repeats(found)) { seams.push(seam) }
  }

  seams
}

spec fn is_found_if_true(seam: Seam, seams: [Seam], leading: Leading) -> Bool {
  if is_true_seam(seam, leading) {
    any found in seams { found.fold == seam.fold }
  }
}

// One for each two joints that the window could fold between.
pub fn every_seam(leading: Leading) -> List<Seam> {
  claim every seam in result { is_true_seam(seam, leading) }
  claim every seam: Seam { is_found_if_true(seam, result, leading) }

  neighbors = leading.joints()
  ends = neighbors.keys().filter(end => is_in_margin(end) and is_held(end, leading))
  prove every seam: Seam {
    if is_true_seam(seam, leading) { ends.has(seam.fold.from) and ends.has(seam.fold.to) }
  } by {
    prove is_linked(seam.fold.from, seam.joints[1], neighbors)
    prove is_linked(seam.fold.to, seam.joints[seam.joints.size - 2], neighbors)
  }

  var seams = List<Seam>()
  for i, from in ends {
    for j, to in ends {
      invariant every seam: Seam {
        if ends[..i].has(seam.fold.from)
            or (seam.fold.from == from and ends[..j].has(seam.fold.to)) {
          is_found_if_true(seam, seams, leading)
        }
      }

      if seam_between(from, to, leading, neighbors) is some(seam) { seams.push(seam) }
    }
  }

  seams
}

fn is_held(end: Point, leading: Leading) -> Bool {
  claim result == is_joint(end, leading)

  if end.is_on_frame() { return true }
  first = leading.strips.first_where(strip => strip.ends_at(end)) else return false
  leading.strips.any(strip => strip != first and strip.ends_at(end))
}

fn seam_between(from: Point, to: Point, leading: Leading, neighbors: Joints) -> Seam? {
  proved require has_links_of(leading.strips, neighbors)
    and is_joint(from, leading)
    and is_joint(to, leading)
  claim if result is some(seam) {
    is_true_seam(seam, leading) and seam.fold.from == from and seam.fold.to == to
  } else {
    every seam: Seam {
      not (is_true_seam(seam, leading) and seam.fold.from == from and seam.fold.to == to)
    }
  }

  if not from.is_before(to) { return none }
  fold = Strip { from, to }
  if not (is_frame_to_frame(fold) or is_nearly_across(fold) or is_nearly_down(fold)) { return none }
  Seam { fold, joints: try route_along(fold, seam_slack, neighbors) }
}
