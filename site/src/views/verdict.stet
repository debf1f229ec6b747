// Calling the glazier, and what comes of it.
import icons { Icon }
import ../bench/workshop
import ../glazier/findings { complaint_about }

pub view Verdict() {
  <div class="verdict">
    <button
      class.primary={not workshop.is_handed_in and not workshop.is_bare}
      on.click={workshop.hand_in_or_take_back()}
    >
      if workshop.is_handed_in {
        <Icon name={icons.pen_line}/>
        "Back to the bench"
      } else {
        <Icon name={icons.sun}/>
        "Hand it to the glazier"
      }
    </button>
    <p class="remark" role="status" class.praise={workshop.is_lit}>{@remark}</p>
  </div>
}

live pane_count = workshop.inspection.pieces.size
live passed_count = workshop.inspection.pieces.count(piece => not piece.is_rejected())

live remark: Text = if workshop.is_lit {
  "“Sound work. All {@pane_count} panes cut clean, and it's stiff as a door. Let the light in.”"
} else if workshop.is_handed_in {
  "“{complaint_about(workshop.inspection)}”"
} else if workshop.is_bare {
  "“Start by tracing the borders. Each pane that I can cut will turn to glass.”"
} else if workshop.inspection.is_sound() {
  "“That looks sound to me. Hand it over.”"
} else {
  "“I can cut {@passed_count} of {@pane_count.with_noun("pane", "panes")}. {next_job()}”"
}

fn next_job() -> Str {
  finding = workshop.findings.min_by(it => Int(it.rule)) else return ""
  match finding.fault {
    :flawed(_, :mixed(_)) => "The hatched colors still need lead round them."
    :flawed(_, :notch(_)) => "Draw a line from each red dot, across its pale pane."
    :flawed(_, :hole(_)) => "Tie that island to its surroundings with two lines."
    :flawed(_, :slit(_)) => "Join up that slit, or lift it."
    :flawed(_, :neck(_)) => "Draw a line across each neck."
    :flawed(_, :cramped(_)) => "Lift a side of each tiny pane, or bend it wider."
    :folds(_) => "Now bend a small kink into that seam."
  }
}
