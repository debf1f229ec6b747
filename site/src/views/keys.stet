// Playing from the keyboard, and the sheet that explains how to play.
import widgets/dialog
import widgets/shortcuts { Command }
import ../bench/hand { Aim, Tool }
import ../bench/workshop
import ../window/grid { frame_corners }
import ../window/plane { Vec, center_of }

pub type Shortcut = pick_up(Tool) | undo | redo | let_go | hand_in

pub const commands: List<Command<Shortcut>> = [
  Command { id: :pick_up(:trace), label: "Trace", keys: "t" },
  Command { id: :pick_up(:draw), label: "Draw", keys: "d" },
  Command { id: :pick_up(:bend), label: "Bend", keys: "b" },
  Command { id: :pick_up(:lift), label: "Lift", keys: "l" },
  Command { id: :undo, label: "Undo", keys: "mod+z" },
  Command { id: :redo, label: "Redo", keys: "mod+shift+z" },
  Command { id: :let_go, label: "Let go of a line", keys: "escape" },
  Command { id: :hand_in, label: "Hand it in, or take it back", keys: "g" },
]

pub fn run(shortcut: Shortcut) {
  match shortcut {
    :pick_up(tool) => workshop.pick_up(tool)
    :undo => workshop.undo()
    :redo => workshop.redo()
    :let_go => workshop.let_go()
    :hand_in => workshop.hand_in_or_take_back()
  }
}

// While the window has the focus, the arrows move a pointer, and Enter or Space clicks it.
pub fn steer(event: KeyEvent) {
  step = if event.alt { 1.0 } else if event.shift { 25.0 } else { 5.0 }
  match event.key {
    "ArrowLeft" => workshop.move(aim_after(-step, 0.0))
    "ArrowRight" => workshop.move(aim_after(step, 0.0))
    "ArrowUp" => workshop.move(aim_after(0.0, -step))
    "ArrowDown" => workshop.move(aim_after(0.0, step))
    // If there's no pointer to see, the key only brings it back, even if it's then held down.
    "Enter" | " " if workshop.hand.aim is none or event.repeat => workshop.move(aim_after(0.0, 0.0))
    "Enter" | " " => {
      workshop.press(aim_after(0.0, 0.0))
      workshop.release()
    }
    else => return
  }

  event.prevent_default()
}

fn aim_after(across: F64, down: F64) -> Aim {
  from = workshop.hand.aim?.place else center_of(frame_corners.map(Vec.of))
  Aim { place: Vec.of(from.plus(Vec(across, down)).rounded()), reach: 8.0 }
}

pub view Help(on.close) {
  <dialog.Dialog aria-label="How to play" class="help" on.close={on.close()}>
    <h2 tabindex="-1" autofocus>"How to play"</h2>
    <ol>
      <li>
        <b>"Trace"</b>
        " the borders between the colors. A pane turns from paper to glass once the glazier can cut it."
      </li>
      <li>
        <b>"Draw"</b>
        " across the pale panes that are left. Start at a red dot to open a notch, cut straight over a neck, and tie an island to its surroundings twice. Leave no pane too tiny to cut. Click a line of the glazier's list to see which pane it means."
      </li>
      <li><b>"Bend"</b> " a small kink into any seam that runs straight across."</li>
      <li>
        <b>"Hand it in"</b>
        " to see it lit. Then try for less lead: one line can mend two notches, and you can draw a shortcut across a curve and "
        <b>"lift"</b>
        " the long way round."
      </li>
    </ol>
    <h2>"Keys"</h2>
    <shortcuts.Sheet commands={commands} class="keys"/>
    <p class="muted">
      "With the focus on the window, the arrows move a pointer, faster with Shift and by 1 mm with Alt, and Enter clicks."
    </p>
    <button class="primary" on.click={on.close()}>"To the bench"</button>
  </dialog.Dialog>
}
