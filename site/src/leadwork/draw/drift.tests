// A slow way to tell whether lead has moved, which shares no code with the laying of it.
import ../../window/grid { Point, frame_corners, share_a_frame_side }
import ../../window/plane { Vec }
import ../../window/strip { Strip }

// Whether each strip that was there `before` still has unbroken lead along it, within 3 mm. Lead
// that has been pulled onto the frame is part of that.
pub fn has_stayed(before: [Strip], after: [Strip]) -> Bool {
  before.all(strip => after.has(strip) or is_followed(strip, after))
}

fn is_followed(strip: Strip, lead: [Strip]) -> Bool {
  on_frame = [strip.from, strip.to].flat_map(end => {
    frame_corners.flat_map(corner => [Point { ..end, x: corner.x }, Point { ..end, y: corner.y }])
  })

  ends = Set.of(lead.flat_map(it => [it.from, it.to]) + on_frame).keys()
  near = ends.filter(it => Vec.of(it).distance_to_line(strip.from, strip.to) <= 3.0)
  var reached = near.filter(it => is_at_end(it, strip.from)), done = 0
  while done < reached.size {
    here = reached[done]
    reached.append(near.filter(it => not reached.has(it) and are_joined(here, it, lead)))
    done += 1
  }

  reached.any(it => is_at_end(it, strip.to))
}

// A stub is cut off if it's 3 mm long to the nearest millimeter.
fn is_at_end(joint: Point, end: Point) -> Bool { joint.distance(end) < 3.5 }

fn are_joined(a: Point, b: Point, lead: [Strip]) -> Bool {
  share_a_frame_side(a, b) or lead.any(it => it.ends_at(a) and it.ends_at(b))
}
