import icons { Icon }
import ../bench/apprentice
import ../bench/hand { Tool }
import ../bench/workshop
import ../window/leading { Leading }
import ./keys { Help }

table name_of(tool: Tool) -> Str {
  :trace => "Trace"
  :draw  => "Draw"
  :bend  => "Bend"
  :lift  => "Lift"
}

table directions_for(tool: Tool) -> Str {
  :trace => "Click a border between two colors, or sweep over several, to lay lead along it."
  :draw  => "Drag a straight line, or click its ends. It snaps to lead and to the frame."
  :bend  => "Drag any part of the lead, to move a joint or put a kink in a seam."
  :lift  => "Click a line to take it up, as far as the next fork each way."
}

pub view Toolbox() {
  var shows_help = false

  <section class="toolbox" aria-label="Tools">
    <div class="tools">
      for tool in Tool.all {
        <button
          class="plain tool"
          aria-pressed={workshop.hand.tool == tool}
          on.click={workshop.pick_up(tool)}
        >
          match tool {
            :trace => <Icon name={icons.lasso}/>
            :draw => <Icon name={icons.pen_line}/>
            :bend => <Icon name={icons.spline}/>
            :lift => <Icon name={icons.eraser}/>
          }
          {name_of(tool)}
        </button>
      }
    </div>
    <p class="directions muted">{directions_for(workshop.hand.tool)}</p>
    <button class.primary={workshop.is_bare} on.click={workshop.trace_all()}>
      <Icon name={icons.wand_sparkles}/>"Trace every border"
    </button>
    <button disabled={workshop.inspection.is_sound()} on.click={apprentice.lend_a_hand()}>
      <Icon name={icons.hand_helping}/>"Have the apprentice mend one"
    </button>
    <div class="history">
      <button class="ghost small" disabled={not workshop.can_undo} on.click={workshop.undo()}>
        <Icon name={icons.undo_2}/>"Undo"
      </button>
      <button class="ghost small" disabled={not workshop.can_redo} on.click={workshop.redo()}>
        <Icon name={icons.redo_2}/>"Redo"
      </button>
      <button
        class="ghost small"
        disabled={workshop.is_bare}
        on.click={workshop.replace_lead(Leading())}
      >
        <Icon name={icons.trash_2}/>"Clear"
      </button>
    </div>
    if workshop.best_window is some(best) {
      <button class="open-best" on.click={workshop.open_best()}>
        <Icon name={icons.award}/>"Open my best, {best.millimeters().with_commas()} mm"
      </button>
    }
    <button class="ghost small" on.click={@shows_help = true}>
      <Icon name={icons.book_open}/>"How to play"
    </button>
    if @shows_help { <Help on.close={@shows_help = false}/> }
  </section>
}
