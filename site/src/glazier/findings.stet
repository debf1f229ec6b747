// An inspection, put into words, with a place on the window for each thing that's wrong.
import ../window/grid { Point, window_height, window_width }
import ../window/plane { Vec, center_of }
import ./inspection { Flaw, Inspection, Piece }
import ./limits {
  deepest_notch, least_lobe, most_stray_area, most_stray_percent, seam_slack, thinnest_neck,
}
import ./seams { Seam }

pub table Rule | title: Str {
  color        | "One color to a pane"
  notch        | "No deep notches"
  neck         | "No thin necks"
  seam         | "No straight seams"
}

pub fn Rule.limit(self) -> Text {
  match self {
    :color => "Other colors may take up {most_stray_area} mm², and no more than {most_stray_percent}% of the pane."
    :notch => "At most {deepest_notch} mm deep, below a ruler laid across. A hole or a slit can't be cut at all."
    :neck =>
      "At least {thinnest_neck} mm across, wherever each end has {least_lobe} mm of edge or more."
    :seam => "Lead from one side of the frame to another has to wander more than {seam_slack} mm off straight."
  }
}

pub type Fault = flawed(Piece, Flaw) | folds(Seam)

// `tag` is the short form of `description`, which is pinned to the window at `tag_place`.
pub data Finding { fault: Fault, rule: Rule, description: Text, tag: Text, tag_place: Vec }

pub fn findings_of(inspection: Inspection) -> List<Finding> {
  // Every flaw of every pane is reported, and so is every seam.
  claim every piece in inspection.pieces {
    every flaw in piece.flaws {
      result.any(finding => identical(finding.fault, Fault.flawed(piece, flaw)))
    }
  }

  claim every seam in inspection.seams {
    result.any(finding => identical(finding.fault, Fault.folds(seam)))
  }

  claim every finding in result { is_labeled_truly(finding) }
  claim result.size == inspection.pieces.sum(piece => piece.flaws.size) + inspection.seams.size
  claim result.is_empty() == inspection.is_sound()

  inspection.pieces.flat_map(piece => piece.flaws.map(flaw => flaw_finding(piece, flaw)))
    + inspection.seams.map(seam_finding)
}

// A finding is listed under the rule that was broken, and its tag has the measure that broke it.
spec fn is_labeled_truly(finding: Finding) -> Bool {
  match finding.fault {
    :flawed(_, :mixed(_)) => finding.rule == :color
    :flawed(_, :notch(notch)) => finding.rule == :notch and finding.tag == "{notch.depth} mm"
    :flawed(_, :hole(_) | :slit(_)) => finding.rule == :notch
    :flawed(_, :neck(neck)) => finding.rule == :neck and finding.tag == "{neck.width} mm"
    :folds(_) => finding.rule == :seam
  }
}

fn flaw_finding(piece: Piece, flaw: Flaw) -> Finding {
  claim identical(result.fault, Fault.flawed(piece, flaw)) and is_labeled_truly(result)

  (rule, tag, words) = describe(flaw)
  description = "{piece.glass.label}: {words}"
  Finding { fault: :flawed(piece, flaw), rule, description, tag, tag_place: place_of(flaw) }
}

fn seam_finding(seam: Seam) -> Finding {
  (from, to) = (seam.fold.from, seam.fold.to)
  Finding {
    fault: :folds(seam),
    rule: :seam,
    description: "Straight from {frame_side(from)} to {frame_side(to)}",
    tag: "folds",
    tag_place: Vec.of(from).toward(Vec.of(to), 0.25),
  }
}

fn frame_side(point: Point) -> Str {
  if point.x == 0 { return "left" }
  if point.x == window_width { return "right" }
  if point.y == 0 { "top" } else { "bottom" }
}

fn describe(flaw: Flaw) -> (Rule, Text, Text) {
  match flaw {
    :mixed(coloring) => {
      (
        :color,
        "mixed",
        "{coloring.stray_area.with_commas()} mm² stray, {coloring.allowance()} allowed",
      )
    }
    :notch(notch) => (:notch, "{notch.depth} mm", "a notch {notch.depth} mm deep")
    :hole(_) => (:notch, "hole", "a hole, which needs two ties")
    :slit(_) => (:notch, "slit", "a slit, where lead divides nothing")
    :neck(neck) => (:neck, "{neck.width} mm", "a neck {neck.width} mm across")
  }
}

// A place beside the evidence, so that the tag doesn't hide it.
fn place_of(flaw: Flaw) -> Vec {
  above = Vec(0.0, -16.0)
  match flaw {
    :mixed(coloring) => {
      largest = coloring.strays.max_by(scrap => scrap.area) else panic("a mixed pane has strays")
      center_of(largest.corners).plus(above)
    }
    :notch(notch) => Vec.of(notch.tip).plus(clear_of_tag(notch.inward_degrees()))
    :hole(ring) => center_of(ring.map(Vec.of))
    :slit(sides) => Vec.of(sides[0].from).toward(Vec.of(sides[0].to), 0.5).plus(above)
    :neck(neck) => neck.to.plus(clear_of_tag(neck.to.minus(neck.from).degrees()))
  }
}

// A tag is wider than it's tall, so it has to step farther sideways than up or down.
fn clear_of_tag(degrees: F64) -> Vec {
  Vec(Vec.heading(degrees).x * 32.0, Vec.heading(degrees).y * 19.0)
}

const tag_shifts = [
  Vec(0.0, 0.0), Vec(0.0, 19.0), Vec(0.0, -19.0), Vec(28.0, 0.0), Vec(-28.0, 0.0), Vec(0.0, 38.0),
  Vec(0.0, -38.0),
]

// Shifts tags until none hides another, and keeps them inside the frame.
pub fn spread_out(wanted: [Vec]) -> List<Vec> {
  var placed = List<Vec>()
  for place in wanted {
    tries = tag_shifts.map(shift => inside_frame(place.plus(shift)))
    free = tries.first_where(
      here => placed.all(
        other => (here.x - other.x).abs() > 48.0 or (here.y - other.y).abs() > 17.0
      )
    )
    placed.push(free else tries[0])
  }

  placed
}

fn inside_frame(place: Vec) -> Vec {
  Vec(place.x.clamp(10.0, F64(window_width - 10)), place.y.clamp(0.0, F64(window_height)))
}

// What the glazier says on handing back a window that isn't sound.
pub fn complaint_about(inspection: Inspection) -> Text {
  mixed = inspection.pieces.count(piece => piece.is_mixed())
  cracked = inspection.pieces.count(piece => piece.is_rejected()) - mixed
  var sentences = List<Text>()
  if mixed > 0 {
    sentences.push("I won't cut {mixed.with_noun("pane", "panes")} of mixed colors.")
  }

  if cracked > 0 {
    sentences.push("{cracked.with_noun("pane", "panes")} cracked under my cutter.")
  }

  if not inspection.seams.is_empty() { sentences.push("It folded like a book.") }
  sentences.join(" ")
}
