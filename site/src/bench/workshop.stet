// The window that's on the bench, and what's being done to it.
import extra/undo { History }
import ../designs/catalog { Pattern }
import ../glazier/inspection { inspect }
import ../window/leading { Leading }
import ./hand { Aim, Hand, Tool }

pub var pattern = Pattern { subject: :birds, number: 1 }
pub var leading = Leading()
pub var hand = Hand(:trace)
var history = History<Leading>.new(max_steps: 200)

pub live design = @pattern.design()

// What a click or a release would do now.
pub live intent = @hand.change(@leading, @design.borders)
pub live origin = @hand.origin(@leading, @design.borders)
pub live target = @hand.target(@leading, @design.borders)

// A bend is shown, judged and charged while it's being made, so that you can feel for a limit.
pub live shown = match @intent {
  some(change) if change is :bend(_, _) => change.applied_to(@leading)
  else => @leading
}

pub live inspection = inspect(@shown, @design.picture)
pub live is_bare = @leading.strips.is_empty()
pub live can_undo = @history.can_undo()
pub live can_redo = @history.can_redo()

pub fn pick_up(tool: Tool) { @hand = Hand(tool) }

pub fn press(aim: Aim) { @hand.press_at(aim, @leading, @design.borders) }
pub fn move(aim: Aim) { @hand.move_to(aim, @leading, @design.borders) }
pub fn let_go() { @hand.let_go() }
pub fn leave() { @hand.leave() }

pub fn release() {
  if @hand.release(@leading, @design.borders) is some(change) {
    relead(change.applied_to(@leading))
  }
}

pub fn trace_all() { replace_lead(@leading.plus(@design.borders.strips)) }

pub fn replace_lead(take next: Leading) {
  @hand.let_go()
  relead(next)
}

pub fn undo() {
  @hand.let_go()
  @history.undo(edit @leading)
}

pub fn redo() {
  @hand.let_go()
  @history.redo(edit @leading)
}

// Makes one step that can be undone, unless it changes nothing.
fn relead(take next: Leading) {
  if next.is_same_as(@leading) { return }
  @history.record(replace(edit @leading, next))
}
