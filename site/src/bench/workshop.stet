// The window that's on the bench, and what's being done to it.
import router
import extra/undo { History }
import ../designs/catalog { Pattern, first_pattern }
import ../glazier/findings { findings_of }
import ../glazier/inspection { inspect }
import ../leadwork/trace/tracing { traced }
import ../saving/best_windows
import ../saving/saved_work { saved_work }
import ../window/leading { Leading }
import ./hand { Aim, Hand, Tool }
import ./work { Work }

live saved = saved_work(on.outside_change: follow_saved_lead())
live asked_for = Pattern.from_id(router.query("pattern") else "") else first_pattern

var work = Work(@asked_for, @saved.portfolio.leading_for(@asked_for))
pub var hand = Hand(:trace)
var history = History<Leading>.new(max_steps: 200)

// The finding that has been picked out from the list, to be shown by itself.
pub var singled_out: Int? = none

pub live pattern = @work.pattern
pub live leading = @work.leading
pub live is_handed_in = @work.stage != :on_bench
pub live is_lit = @work.stage == :lit
pub live design = @pattern.design()

// What a click or a release would do now.
pub live intent = @hand.change(@leading, @design.borders)
pub live origin = @hand.origin(@leading, @design.borders)
pub live target = @hand.target(@leading, @design.borders)

// A bend is shown, judged and charged while it's being made, so that you can feel for a limit.
pub live shown = match @intent {
  some(change) if change is :bend(_, _) => change.applied_to(@leading, @design.borders)
  else => @leading
}

pub live inspection = inspect(@shown, @design.picture)
pub live is_bare = @leading.strips.is_empty()
pub live findings = findings_of(@inspection)
pub live best = @saved.portfolio.best_for(@pattern)
pub live best_window = best_windows.cheapest_for(@pattern)?.leading()
pub live can_undo = @history.can_undo()
pub live can_redo = @history.can_redo()

// A new pattern is left clean to look at, until there's a reason to mark it.
pub live shows_marks = not @is_bare or @is_handed_in or @singled_out is not none

// The window that's lit on the screen is the one that was judged, with no bend half made.
tested claim if @is_lit { @shown == @leading and @findings.is_empty() }

task follow_address {
  restart on @asked_for

  if @asked_for != @pattern { open(@asked_for) }
}

fn follow_saved_lead() {
  if not @saved.portfolio.leading_for(@pattern).is_same_as(@leading) { open(@pattern) }
}

task tell_of_lost_windows {
  await until not best_windows.is_loading
  best_windows.warn_of_losses(@saved.portfolio.has_scores())
}

fn open(chosen: Pattern) {
  @work = Work(chosen, @saved.portfolio.leading_for(chosen))
  @hand = Hand(if @is_bare { :trace } else { @hand.tool })
  @history.clear()
  return_to_bench()
}

pub fn pick_up(tool: Tool) {
  @work.take_back()
  @hand.pick_up(tool)
}

pub fn hand_in_or_take_back() {
  if @is_handed_in { @work.take_back() } else { @work.hand_in() }
  @hand = Hand(@hand.tool)
  judged = @work
  if not @is_lit { return }
  @saved.change(it => it.record_score(judged))
  best_windows.keep_if_best(judged)
}

pub fn open_best() {
  replace_lead(@best_window else return)
  return_to_bench()
}

pub fn single_out(finding: Int) {
  @singled_out = if @singled_out == finding { none } else { finding }
}

// A stray click mustn't spoil a window that's lit.
pub fn press(aim: Aim) {
  if @is_lit { return }
  return_to_bench()
  @hand.press_at(aim, @leading, @design.borders)
}

pub fn move(aim: Aim) {
  if not @is_lit { @hand.move_to(aim, @leading, @design.borders) }
}

pub fn let_go() { @hand.let_go() }
pub fn leave() { @hand.leave() }

pub fn release() {
  if @hand.release(@leading, @design.borders) is some(change) {
    relead(change.applied_to(@leading, @design.borders))
  }
}

// There's nothing left to trace after this, so it hands you the tool that you'll need next.
pub fn trace_all() {
  pick_up(:draw)
  relead(traced(@design.borders.strips, @leading, @design.borders))
}

pub fn replace_lead(take next: Leading) {
  @hand.let_go()
  relead(next)
}

pub fn undo() {
  @hand.let_go()
  var lead = copy @leading
  if @history.undo(edit lead) { put_on_bench(lead) }
}

pub fn redo() {
  @hand.let_go()
  var lead = copy @leading
  if @history.redo(edit lead) { put_on_bench(lead) }
}

// Makes one step that can be undone, unless it changes nothing.
fn relead(take next: Leading) {
  if next.is_same_as(@leading) { return }
  @history.record(@leading)
  put_on_bench(next)
}

// Saving comes first, since it may take in another tab's save, which resets the bench to match.
fn put_on_bench(lead: Leading) {
  changed = @pattern
  @saved.change(it => it.keep(changed, lead))
  (@work, @singled_out) = (Work(changed, lead), none)
}

fn return_to_bench() {
  @work.take_back()
  @singled_out = none
}
