// Lead bends easily, so a straight seam from frame to frame is a hinge.
import ../window/grid { Point, share_a_frame_side }
import ../window/leading { Leading }
import ../window/measure { is_within }
import ../window/routes { Joints, has_links_of, is_linked, route_along, runs_along }
import ../window/strip { Strip, joins }
import ./limits { seam_slack }

// `joints` follows the lead from one end of `fold` to the other.
pub data Seam { fold: Strip, joints: List<Point> }

// Unbroken lead from one side of the frame to another, with no joint that wanders far enough.
pub spec fn is_true_seam(seam: Seam, leading: Leading) -> Bool {
  Seam { fold, joints } = seam
  fold.from.is_on_frame()
    and fold.to.is_on_frame()
    and not share_a_frame_side(fold.from, fold.to)
    and joints.size > 1
    and joints[0] == fold.from
    and joints[joints.size - 1] == fold.to
    and every i in 1..joints.size {
      is_within(seam_slack, joints[i], fold.from, fold.to)
        and any strip in leading.strips { joins(strip, joints[i - 1], joints[i]) }
    }
}

// Each seam is real, and wherever the window could fold, one is reported.
pub spec fn are_the_seams(seams: [Seam], leading: Leading) -> Bool {
  (every seam in seams { is_true_seam(seam, leading) })
    and every seam: Seam { is_reported_if_true(seam, seams, leading) }
}

pub spec fn is_reported_if_true(seam: Seam, reported: [Seam], leading: Leading) -> Bool {
  if is_true_seam(seam, leading) {
    any found in reported { found.fold == seam.fold }
  }
}

pub fn find_seams(leading: Leading) -> List<Seam> {
  claim are_the_seams(result, leading)

  neighbors = leading.joints()
  ends = neighbors.keys().filter(joint => joint.is_on_frame())
  prove every seam: Seam {
    if is_true_seam(seam, leading) { ends.has(seam.fold.from) and ends.has(seam.fold.to) }
  } by {
    prove is_linked(seam.fold.from, seam.joints[1], neighbors)
    prove is_linked(seam.fold.to, seam.joints[seam.joints.size - 2], neighbors)
  }

  var seams = List<Seam>()
  for i, from in ends {
    invariant every seam in seams { is_true_seam(seam, leading) }
    invariant every seam: Seam {
      if ends[..i].has(seam.fold.from) { is_reported_if_true(seam, seams, leading) }
    }

    for j, to in ends {
      invariant every seam in seams { is_true_seam(seam, leading) }
      invariant every seam: Seam {
        if ends[..i].has(seam.fold.from)
            or (seam.fold.from == from and ends[..j].has(seam.fold.to)) {
          is_reported_if_true(seam, seams, leading)
        }
      }

      if seam_between(from, to, leading, neighbors) is some(seam) { seams.push(seam) }
    }
  }

  seams
}

fn seam_between(from: Point, to: Point, leading: Leading, neighbors: Joints) -> Seam? {
  proved require has_links_of(leading.strips, neighbors) and from.is_on_frame() and to.is_on_frame()
  claim if result is some(seam) {
    is_true_seam(seam, leading) and seam.fold.from == from and seam.fold.to == to
  } else {
    every seam: Seam {
      not (is_true_seam(seam, leading) and seam.fold.from == from and seam.fold.to == to)
    }
  }

  if not from.is_before(to) or share_a_frame_side(from, to) { return none }
  fold = Strip { from, to }
  Seam { fold, joints: try route_along(fold, seam_slack, neighbors) }
}
