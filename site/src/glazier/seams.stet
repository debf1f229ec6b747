// Lead bends easily, so a straight seam from frame to frame is a hinge.
import ../window/grid { Point, share_a_frame_side }
import ../window/leading { Leading }
import ../window/plane { Vec, nearest_whole }
import ../window/strip { Strip }
import ./limits { seam_slack }

// `joints` follows the lead from one end of `fold` to the other.
pub data Seam { fold: Strip, joints: List<Point> }

pub fn find_seams(leading: Leading) -> List<Seam> {
  neighbors = leading.joints()
  ends = neighbors.keys().filter(joint => joint.is_on_frame())
  var seams = List<Seam>()
  for from in ends {
    for to in ends {
      if not from.is_before(to) or share_a_frame_side(from, to) { continue }
      fold = Strip { from, to }
      if follow(fold, neighbors) is some(joints) { seams.push(Seam { fold, joints }) }
    }
  }

  seams
}

// Looks for a way along the lead that stays close to the fold from end to end.
fn follow(fold: Strip, neighbors: Map<Point, List<Point>>) -> List<Point>? {
  var walk: List<Point> = [fold.from], seen = Set.of(walk)
  while walk.last() is some(joint) {
    if joint == fold.to { return walk }
    match neighbors[joint].first_where(next => is_close(next, fold) and not seen.has(next)) {
      some(next) => {
        seen.add(next)
        walk.push(next)
      }
      none => walk.pop()
    }
  }

  none
}

fn is_close(joint: Point, fold: Strip) -> Bool {
  nearest_whole(Vec.of(joint).distance_to_line(fold.from, fold.to)) <= seam_slack
}
