// A slow way to tell whether lead has moved, which shares no code with the laying of it.
import ./grid { Point, share_a_frame_side }
import ./plane { Vec }
import ./strip { Strip }

// Whether each strip that was there `before` still has unbroken lead along it, within 3 mm. Lead
// that has been pulled onto the frame is part of that.
pub fn has_stayed(before: [Strip], after: [Strip]) -> Bool {
  before.all(strip => after.has(strip) or is_followed(strip, after))
}

fn is_followed(strip: Strip, lead: [Strip]) -> Bool {
  ends = Set.of(lead.flat_map(it => [it.from, it.to]) + [strip.from, strip.to]).keys()
  near = ends.filter(it => Vec.of(it).distance_to_line(strip.from, strip.to) <= 3.0)
  var reached = near.filter(it => it.distance(strip.from) <= 3.0), done = 0
  while done < reached.size {
    here = reached[done]
    reached.append(near.filter(it => not reached.has(it) and are_joined(here, it, lead)))
    done += 1
  }

  reached.any(it => it.distance(strip.to) <= 3.0)
}

fn are_joined(a: Point, b: Point, lead: [Strip]) -> Bool {
  share_a_frame_side(a, b) or lead.any(it => it.ends_at(a) and it.ends_at(b))
}
