// Keeps each pattern's best window in the browser's database, since a slot has no room for two
// windows of each pattern.
import storage
import ../bench/work { Work }
import ../designs/catalog { Pattern }
import ./best_window { BestWindow, replacement_for }
import ./salvage { name_in, warning_of }
import ./warnings { warn }

live records = storage.records<BestWindow>("best-windows")

// What a window is saved under, which is written as in "fruit-1/6251". It has the bill, so that a
// dearer window can't overwrite one that another tab has just saved. Only a damaged key has none.
data Key { id: Str, bill: Str? }

fn Key.text_for(work: Work) -> Text { "{work.pattern.id()}/{work.leading.millimeters()}" }

fn Key.read(text: Str) -> Key {
  (id, bill) = text.cut('/')
  Key { id, bill }
}

// There's more than one if two tabs have each saved one at the same moment.
pub fn cheapest_for(pattern: Pattern) -> BestWindow? {
  keys_for(pattern.id()).map(key => @records.all[key]).min_by(it => it.leading().millimeters())
}

pub action keep_if_best(judged: Work) {
  queue if running

  await until not @records.is_loading
  window = replacement_for(cheapest_for(judged.pattern), judged) else return
  for key in keys_for(judged.pattern.id()) { @records.remove(key) }
  @records.set(Key.text_for(judged), window)
}

pub live is_loading = @records.is_loading

// With no score, there can't be a window to miss in a database that won't open.
pub fn warn_of_losses(has_scores: Bool) {
  if @records.is_unavailable and has_scores { return warn("Your best windows couldn't be read.") }

  // One that can't be read stays where it is, and is missed until its pattern has another.
  ids = @records.unreadable.map(key => Key.read(key).id)
  missed = ids.filter(id => keys_for(id).is_empty()).map(id => "the best window of {name_in(id)}")
  if not missed.is_empty() { warn(warning_of(missed)) }
}

fn keys_for(id: Str) -> List<Text> {
  @records.all.keys().filter(text => {
    key = Key.read(text)
    key.id == id and key.bill is not none
  })
}
