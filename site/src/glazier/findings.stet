// An inspection, put into words.
import ../window/grid { Point, window_width }
import ../window/strip { Strip }
import ./inspection { Flaw, Inspection, Piece }
import ./limits {
  deepest_notch, least_lobe, least_room, most_stray_area, most_stray_percent, seam_margin,
  seam_slack, thinnest_neck,
}
import ./seams { Seam, is_frame_to_frame, is_nearly_across }

pub table Rule | title: Str {
  color        | "One color to a pane"
  notch        | "No deep notches"
  neck         | "No thin necks"
  seam         | "No straight seams"
  room         | "No tiny panes"
}

pub fn Rule.limit(self) -> Text {
  match self {
    :color => "Other colors may take up {most_stray_area} mm², and no more than {most_stray_percent}% of the pane."
    :notch => "At most {deepest_notch} mm deep, below a ruler laid across. A hole or a slit can't be cut at all."
    :neck =>
      "At least {thinnest_neck} mm across, wherever each end has {least_lobe} mm of edge or more."
    :seam => "Lead from one side of the frame to another has to wander more than {seam_slack} mm off straight. So does lead between two joints within {seam_margin} mm of opposite sides."
    :room => "Each pane needs room for a circle {least_room} mm across."
  }
}

pub type Fault = flawed(Piece, Flaw) | folds(Seam)

// `tag` is the short form of `description`, which is pinned to the window.
pub data Finding { fault: Fault, rule: Rule, description: Text, tag: Text }

pub fn findings_of(inspection: Inspection) -> List<Finding> {
  // Every flaw of every pane is reported, and so is every seam.
  claim every piece in inspection.pieces {
    every flaw in piece.flaws {
      result.any(finding => identical(finding.fault, Fault.flawed(piece, flaw)))
    }
  }

  claim every seam in inspection.seams {
    result.any(finding => identical(finding.fault, Fault.folds(seam)))
  }

  claim every finding in result { is_labeled_truly(finding) }
  claim result.size == inspection.pieces.sum(piece => piece.flaws.size) + inspection.seams.size
  claim result.is_empty() == inspection.is_sound()

  inspection.pieces.flat_map(piece => piece.flaws.map(flaw => flaw_finding(piece, flaw)))
    + inspection.seams.map(seam_finding)
}

// A finding is listed under the rule that was broken, and its tag has the measure that broke it.
spec fn is_labeled_truly(finding: Finding) -> Bool {
  match finding.fault {
    :flawed(_, :mixed(_)) => finding.rule == :color
    :flawed(_, :notch(notch)) => finding.rule == :notch and finding.tag == "{notch.depth} mm"
    :flawed(_, :hole(_) | :slit(_)) => finding.rule == :notch
    :flawed(_, :neck(neck)) => finding.rule == :neck and finding.tag == "{neck.width} mm"
    :flawed(_, :cramped(room)) => finding.rule == :room and finding.tag == "{room.width} mm"
    :folds(_) => finding.rule == :seam
  }
}

fn flaw_finding(piece: Piece, flaw: Flaw) -> Finding {
  claim identical(result.fault, Fault.flawed(piece, flaw)) and is_labeled_truly(result)

  (rule, tag, words) = describe(flaw)
  description = "{piece.glass.label}: {words}"
  Finding { fault: :flawed(piece, flaw), rule, description, tag }
}

fn seam_finding(seam: Seam) -> Finding {
  Finding {
    fault: :folds(seam),
    rule: :seam,
    description: "Straight from {sides_joined_by(seam.fold)}",
    tag: "folds",
  }
}

fn sides_joined_by(fold: Strip) -> Text {
  if is_frame_to_frame(fold) { return "{frame_side(fold.from)} to {frame_side(fold.to)}" }
  if is_nearly_across(fold) { "left to right" } else { "top to bottom" }
}

fn frame_side(point: Point) -> Str {
  if point.x == 0 { return "left" }
  if point.x == window_width { return "right" }
  if point.y == 0 { "top" } else { "bottom" }
}

fn describe(flaw: Flaw) -> (Rule, Text, Text) {
  match flaw {
    :mixed(coloring) => {
      (
        :color,
        "mixed",
        "{coloring.stray_area.with_commas()} mm² stray, {coloring.allowance()} allowed",
      )
    }
    :notch(notch) => (:notch, "{notch.depth} mm", "a notch {notch.depth} mm deep")
    :hole(_) => (:notch, "hole", "a hole, which needs two ties")
    :slit(_) => (:notch, "slit", "a slit, where lead divides nothing")
    :neck(neck) => (:neck, "{neck.width} mm", "a neck {neck.width} mm across")
    :cramped(room) => (:room, "{room.width} mm", "room for only {room.width} mm")
  }
}

// What the glazier says on handing back a window that isn't sound.
pub fn complaint_about(inspection: Inspection) -> Text {
  mixed = inspection.pieces.count(piece => piece.is_mixed())
  cracked = inspection.pieces.count(piece => piece.is_rejected()) - mixed
  var sentences = List<Text>()
  if mixed > 0 {
    sentences.push("I won't cut {mixed.with_noun("pane", "panes")} of mixed colors.")
  }

  if cracked > 0 {
    sentences.push("{cracked.with_noun("pane", "panes")} cracked under my cutter.")
  }

  if not inspection.seams.is_empty() { sentences.push("It folded like a book.") }
  sentences.join(" ")
}
