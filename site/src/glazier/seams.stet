// Lead bends easily, so a straight seam from frame to frame is a hinge.
import ../window/grid { Point, share_a_frame_side }
import ../window/leading { Leading }
import ../window/routes { route_along }
import ../window/strip { Strip }
import ./limits { seam_slack }

// `joints` follows the lead from one end of `fold` to the other.
pub data Seam { fold: Strip, joints: List<Point> }

pub fn find_seams(leading: Leading) -> List<Seam> {
  neighbors = leading.joints()
  ends = neighbors.keys().filter(joint => joint.is_on_frame())
  var seams = List<Seam>()
  for from in ends {
    for to in ends {
      if not from.is_before(to) or share_a_frame_side(from, to) { continue }
      fold = Strip { from, to }
      if route_along(fold, seam_slack, neighbors) is some(joints) {
        seams.push(Seam { fold, joints })
      }
    }
  }

  seams
}
