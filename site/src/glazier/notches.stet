// A cutter can't follow a deep inward curve: the score runs on, and the glass cracks.
import ../window/grid { Point }
import ../window/measure { is_true_distance, millimeters_off }
import ../window/plane { Vec }
import ../window/triangle { Side }
import ./bays { Bay, Contour, is_bay, is_no_deeper }
import ./limits { deepest_notch }

// `mouth` is where a ruler would rest across the notch, and `tip` is the corner farthest from it.
pub data Notch { mouth: Side, tip: Point, depth: Int }

// The place on the ruler that the depth is measured from.
pub fn Notch.foot(self) -> Vec { Vec.of(@tip).nearest_on(@mouth.from, @mouth.to) }

pub fn Notch.inward_degrees(self) -> F64 { Vec.of(@tip).minus(@foot()).degrees() }

pub fn find_notches(rim: [Point]) -> List<Notch> {
  claim are_the_notches(result, Contour.of(rim))

  notches_in(Contour.of(rim))
}

// Each notch is real, and no bay gets past if any of its corners is too deep.
pub spec fn are_the_notches(notches: [Notch], contour: Contour) -> Bool {
  (every notch in notches { is_true_notch(notch, contour) })
    and every bay: Bay { is_marked_if_too_deep(bay, notches, contour) }
}

pub spec fn is_true_notch(notch: Notch, contour: Contour) -> Bool {
  notch.depth > deepest_notch
    and is_true_distance(notch.depth, notch.tip, notch.mouth.from, notch.mouth.to)
    and any bay: Bay { marks_deepest_corner(notch, bay, contour) }
}

pub spec fn marks_deepest_corner(notch: Notch, bay: Bay, contour: Contour) -> Bool {
  is_bay(bay, contour)
    and notch.mouth == contour.mouth_of(bay)
    and is_no_deeper(notch.depth, bay, contour)
    and any i in bay.start + 1..bay.end { contour.corner(i) == notch.tip }
}

pub spec fn is_too_deep(bay: Bay, contour: Contour) -> Bool {
  is_bay(bay, contour) and not is_no_deeper(deepest_notch, bay, contour)
}

pub spec fn is_marked_if_too_deep(bay: Bay, notches: [Notch], contour: Contour) -> Bool {
  if is_too_deep(bay, contour) {
    any notch in notches { notch.mouth == contour.mouth_of(bay) }
  }
}

fn notches_in(contour: Contour) -> List<Notch> {
  claim are_the_notches(result, contour)

  var notches = List<Notch>()
  for start in 0..contour.corners.size {
    invariant every bay: Bay {
      bay.start >= start or is_marked_if_too_deep(bay, notches, contour)
    }

    if contour.is_rest(start) and notch_in(bay_from(start, contour), contour) is some(notch) {
      notches.push(notch)
    }
  }

  notches
}

fn bay_from(start: Int, contour: Contour) -> Bay {
  proved require 0 <= start < contour.corners.size and contour.is_rest(start)
  claim is_bay(result, contour)
  claim every bay: Bay {
    if is_bay(bay, contour) and bay.start == start { bay == result }
  }

  var end = start + 1
  while not contour.is_rest(end) { end += 1 }

  Bay { start, end }
}

fn notch_in(bay: Bay, contour: Contour) -> Notch? {
  proved require is_bay(bay, contour)
  claim if result is some(notch) {
    is_true_notch(notch, contour) and marks_deepest_corner(notch, bay, contour)
  } else {
    is_no_deeper(deepest_notch, bay, contour)
  }

  mouth = contour.mouth_of(bay)
  var tip = bay.start, depth = deepest_notch
  for i in bay.start + 1..bay.end {
    invariant every j in bay.start + 1..i {
      millimeters_off(contour.corner(j), mouth.from, mouth.to) <= depth
    }

    invariant if tip == bay.start {
      depth == deepest_notch
    } else {
      bay.start < tip < bay.end
        and depth > deepest_notch
        and is_true_distance(depth, contour.corner(tip), mouth.from, mouth.to)
    }

    here = millimeters_off(contour.corner(i), mouth.from, mouth.to)
    if here > depth { (tip, depth) = (i, here) }
  }

  if tip == bay.start { none } else { Notch { mouth, tip: contour.corner(tip), depth } }
}
