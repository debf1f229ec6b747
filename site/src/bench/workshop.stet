// The window that's on the bench, and what's being done to it.
import router
import storage
import extra/undo { History }
import ../designs/catalog { Pattern, first_pattern }
import ../glazier/findings { findings_of }
import ../glazier/inspection { inspect }
import ../window/leading { Leading }
import ../window/tracing { traced }
import ./best_window { BestWindow, replacement_for }
import ./hand { Aim, Hand, Tool }
import ./portfolio { Portfolio }
import ./work { Work }

live portfolio = storage.slot("portfolio", Portfolio(), on.outside_change: follow_other_tab())

// These are records, since a slot has no room for two windows of each pattern. A key has the
// pattern's id and the bill, so a dearer window can't overwrite one that another tab has just
// saved.
live best_windows = storage.records<BestWindow>("best-windows")

live asked_for = Pattern.from_id(router.query("pattern") else "") else first_pattern

var work = Work(@asked_for, @portfolio.value.leading_for(@asked_for))
pub var hand = Hand(:trace)
var history = History<Leading>.new(max_steps: 200)

// The finding that has been picked out from the list, to be shown by itself.
pub var singled_out: Int? = none

pub live pattern = @work.pattern
pub live leading = @work.leading
pub live is_handed_in = @work.stage != :on_bench
pub live is_lit = @work.stage == :lit
pub live design = @pattern.design()

// What a click or a release would do now.
pub live intent = @hand.change(@leading, @design.borders)
pub live origin = @hand.origin(@leading, @design.borders)
pub live target = @hand.target(@leading, @design.borders)

// A bend is shown, judged and charged while it's being made, so that you can feel for a limit.
pub live shown = match @intent {
  some(change) if change is :bend(_, _) => change.applied_to(@leading, @design.borders)
  else => @leading
}

pub live inspection = inspect(@shown, @design.picture)
pub live is_bare = @leading.strips.is_empty()
pub live findings = findings_of(@inspection)
pub live best = @portfolio.value.best_for(@pattern)
pub live best_window = cheapest_for(@pattern)?.leading()
pub live can_undo = @history.can_undo()
pub live can_redo = @history.can_redo()

// A new pattern is left clean to look at, until there's a reason to mark it.
pub live shows_marks = not @is_bare or @is_handed_in or @singled_out is not none

// The window that's lit on the screen is the one that was judged, with no bend half made.
tested claim if @is_lit { @shown == @leading and @findings.is_empty() }

task follow_address {
  restart on @asked_for

  if @asked_for != @pattern { open(@asked_for) }
}

fn follow_other_tab() {
  if not @portfolio.value.leading_for(@pattern).is_same_as(@leading) { open(@pattern) }
}

fn open(chosen: Pattern) {
  @work = Work(chosen, @portfolio.value.leading_for(chosen))
  @hand = Hand(if @is_bare { :trace } else { @hand.tool })
  @history.clear()
  return_to_bench()
}

pub fn pick_up(tool: Tool) {
  @work.take_back()
  @hand.pick_up(tool)
}

pub fn hand_in_or_take_back() {
  if @is_handed_in { @work.take_back() } else { @work.hand_in() }
  @hand = Hand(@hand.tool)
  judged = @work
  if not @is_lit { return }
  @portfolio.change(it => it.record_score(judged))
  keep_if_best(judged)
}

action keep_if_best(judged: Work) {
  queue if running

  await until not @best_windows.is_loading
  window = replacement_for(cheapest_for(judged.pattern), judged) else return
  for key in keys_for(judged.pattern) { @best_windows.remove(key) }
  @best_windows.set("{judged.pattern.id()}/{judged.leading.millimeters()}", window)
}

fn keys_for(chosen: Pattern) -> List<Text> {
  @best_windows.all.keys().filter(key => key.starts_with("{chosen.id()}/"))
}

fn cheapest_for(chosen: Pattern) -> BestWindow? {
  keys_for(chosen).map(key => @best_windows.all[key]).min_by(it => it.leading().millimeters())
}

pub fn open_best() {
  replace_lead(@best_window else return)
  return_to_bench()
}

pub fn single_out(finding: Int) {
  @singled_out = if @singled_out == finding { none } else { finding }
}

// A stray click mustn't spoil a window that's lit.
pub fn press(aim: Aim) {
  if @is_lit { return }
  return_to_bench()
  @hand.press_at(aim, @leading, @design.borders)
}

pub fn move(aim: Aim) {
  if not @is_lit { @hand.move_to(aim, @leading, @design.borders) }
}

pub fn let_go() { @hand.let_go() }
pub fn leave() { @hand.leave() }

pub fn release() {
  if @hand.release(@leading, @design.borders) is some(change) {
    relead(change.applied_to(@leading, @design.borders))
  }
}

// There's nothing left to trace after this, so it hands you the tool that you'll need next.
pub fn trace_all() {
  pick_up(:draw)
  relead(traced(@design.borders.strips, @leading, @design.borders))
}

pub fn replace_lead(take next: Leading) {
  @hand.let_go()
  relead(next)
}

pub fn undo() {
  @hand.let_go()
  var lead = copy @leading
  if @history.undo(edit lead) { put_on_bench(lead) }
}

pub fn redo() {
  @hand.let_go()
  var lead = copy @leading
  if @history.redo(edit lead) { put_on_bench(lead) }
}

// Makes one step that can be undone, unless it changes nothing.
fn relead(take next: Leading) {
  if next.is_same_as(@leading) { return }
  @history.record(@leading)
  put_on_bench(next)
}

fn put_on_bench(lead: Leading) {
  changed = @pattern
  (@work, @singled_out) = (Work(changed, lead), none)
  @portfolio.change(it => it.keep(changed, lead))
}

fn return_to_bench() {
  @work.take_back()
  @singled_out = none
}
