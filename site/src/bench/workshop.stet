// The window that's on the bench, and what's being done to it.
import router
import storage
import extra/undo { History }
import widgets/toasts
import ../designs/catalog { Pattern, first_pattern }
import ../glazier/findings { findings_of }
import ../glazier/inspection { inspect }
import ../leadwork/trace/tracing { traced }
import ../saving/best_window { BestWindow, replacement_for }
import ../saving/portfolio { Portfolio }
import ../saving/salvage { Salvage, name_in, warning_of }
import ../window/leading { Leading }
import ./hand { Aim, Hand, Tool }
import ./work { Work }

const portfolio_key = "portfolio"

// At the next save, the slot puts aside any text that it couldn't read.
live saved = storage.slot(
  portfolio_key,
  Portfolio(),
  from_text: Portfolio.read,
  on.outside_change: follow_saved_work(),
)

// The damaged text that's in the slot, and what was rescued from it and hasn't been saved yet.
var unread: Text? = none
var rescued: Portfolio? = none

live portfolio = @rescued else @saved.value

// These are records, since a slot has no room for two windows of each pattern. A key has the
// pattern's id and the bill, so a dearer window can't overwrite one that another tab has just
// saved.
live best_windows = storage.records<BestWindow>("best-windows")

live asked_for = Pattern.from_id(router.query("pattern") else "") else first_pattern

var work = Work(@asked_for, @portfolio.leading_for(@asked_for))
pub var hand = Hand(:trace)
var history = History<Leading>.new(max_steps: 200)

// The finding that has been picked out from the list, to be shown by itself.
pub var singled_out: Int? = none

pub live pattern = @work.pattern
pub live leading = @work.leading
pub live is_handed_in = @work.stage != :on_bench
pub live is_lit = @work.stage == :lit
pub live design = @pattern.design()

// What a click or a release would do now.
pub live intent = @hand.change(@leading, @design.borders)
pub live origin = @hand.origin(@leading, @design.borders)
pub live target = @hand.target(@leading, @design.borders)

// A bend is shown, judged and charged while it's being made, so that you can feel for a limit.
pub live shown = match @intent {
  some(change) if change is :bend(_, _) => change.applied_to(@leading, @design.borders)
  else => @leading
}

pub live inspection = inspect(@shown, @design.picture)
pub live is_bare = @leading.strips.is_empty()
pub live findings = findings_of(@inspection)
pub live best = @portfolio.best_for(@pattern)
pub live best_window = cheapest_for(@pattern)?.leading()
pub live can_undo = @history.can_undo()
pub live can_redo = @history.can_redo()

// A new pattern is left clean to look at, until there's a reason to mark it.
pub live shows_marks = not @is_bare or @is_handed_in or @singled_out is not none

// The window that's lit on the screen is the one that was judged, with no bend half made.
tested claim if @is_lit { @shown == @leading and @findings.is_empty() }

task follow_address {
  restart on @asked_for

  if @asked_for != @pattern { open(@asked_for) }
}

// The slot doesn't count text that it can't read as an outside change.
task follow_damage {
  run while @saved.is_unreadable

  follow_saved_work()
}

fn follow_saved_work() {
  look_for_damage()
  if not @portfolio.leading_for(@pattern).is_same_as(@leading) { open(@pattern) }
}

fn look_for_damage() {
  text = if @saved.is_unreadable { Storage.get(:local, portfolio_key) } else { none }
  if text == @unread { return }
  salvage = text.map(it => Salvage.of(it, @portfolio))
  (@unread, @rescued) = (text, salvage?.portfolio)
  if salvage is some(found) { warn(found.warning) }
}

// The text may have been damaged since it was read, and nothing is saved over it without a word.
fn save(change: pure fn(edit Portfolio)) {
  @saved.read_again()
  look_for_damage()
  start = @rescued.take()
  @saved.change(it => {
    if start is some(portfolio) { it = copy portfolio }
    change(edit it)
  })
}

task tell_of_unread_windows {
  await until not @best_windows.is_loading

  // With no score, there can't be a window to miss.
  if @best_windows.is_unavailable and @portfolio.has_scores() {
    return warn("Your best windows couldn't be read.")
  }

  // One that can't be read stays where it is, and is missed until its pattern has another.
  ids = @best_windows.unreadable.map(key => key.cut('/').0)
  missed = ids.filter(id => keys_for(id).is_empty()).map(id => "the best window of {name_in(id)}")
  if not missed.is_empty() { warn(warning_of(missed)) }
}

fn warn(message: Str) { toasts.show(message, kind: :warning, duration: 0s) }

fn open(chosen: Pattern) {
  @work = Work(chosen, @portfolio.leading_for(chosen))
  @hand = Hand(if @is_bare { :trace } else { @hand.tool })
  @history.clear()
  return_to_bench()
}

pub fn pick_up(tool: Tool) {
  @work.take_back()
  @hand.pick_up(tool)
}

pub fn hand_in_or_take_back() {
  if @is_handed_in { @work.take_back() } else { @work.hand_in() }
  @hand = Hand(@hand.tool)
  judged = @work
  if not @is_lit { return }
  save(it => it.record_score(judged))
  keep_if_best(judged)
}

action keep_if_best(judged: Work) {
  queue if running

  await until not @best_windows.is_loading
  window = replacement_for(cheapest_for(judged.pattern), judged) else return
  for key in keys_for(judged.pattern.id()) { @best_windows.remove(key) }
  @best_windows.set("{judged.pattern.id()}/{judged.leading.millimeters()}", window)
}

fn keys_for(id: Str) -> List<Text> {
  @best_windows.all.keys().filter(key => key.starts_with("{id}/"))
}

fn cheapest_for(chosen: Pattern) -> BestWindow? {
  keys_for(chosen.id()).map(key => @best_windows.all[key]).min_by(it => it.leading().millimeters())
}

pub fn open_best() {
  replace_lead(@best_window else return)
  return_to_bench()
}

pub fn single_out(finding: Int) {
  @singled_out = if @singled_out == finding { none } else { finding }
}

// A stray click mustn't spoil a window that's lit.
pub fn press(aim: Aim) {
  if @is_lit { return }
  return_to_bench()
  @hand.press_at(aim, @leading, @design.borders)
}

pub fn move(aim: Aim) {
  if not @is_lit { @hand.move_to(aim, @leading, @design.borders) }
}

pub fn let_go() { @hand.let_go() }
pub fn leave() { @hand.leave() }

pub fn release() {
  if @hand.release(@leading, @design.borders) is some(change) {
    relead(change.applied_to(@leading, @design.borders))
  }
}

// There's nothing left to trace after this, so it hands you the tool that you'll need next.
pub fn trace_all() {
  pick_up(:draw)
  relead(traced(@design.borders.strips, @leading, @design.borders))
}

pub fn replace_lead(take next: Leading) {
  @hand.let_go()
  relead(next)
}

pub fn undo() {
  @hand.let_go()
  var lead = copy @leading
  if @history.undo(edit lead) { put_on_bench(lead) }
}

pub fn redo() {
  @hand.let_go()
  var lead = copy @leading
  if @history.redo(edit lead) { put_on_bench(lead) }
}

// Makes one step that can be undone, unless it changes nothing.
fn relead(take next: Leading) {
  if next.is_same_as(@leading) { return }
  @history.record(@leading)
  put_on_bench(next)
}

// Saving comes first, since it may take in another tab's save, which resets the bench to match.
fn put_on_bench(lead: Leading) {
  changed = @pattern
  save(it => it.keep(changed, lead))
  (@work, @singled_out) = (Work(changed, lead), none)
}

fn return_to_bench() {
  @work.take_back()
  @singled_out = none
}
