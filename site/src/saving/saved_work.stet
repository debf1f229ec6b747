// Keeps the portfolio in the browser, and carries on if its text there is damaged.
import storage
import ./portfolio { Portfolio }
import ./salvage { Salvage }
import ./warnings { warn }

const slot_key = "portfolio"

// `on.outside_change` runs when the portfolio may have been changed by something else, such as
// another tab.
pub helper saved_work(on.outside_change) {
  // At the next save, the slot puts aside any text that it couldn't read.
  live slot =
    storage.slot(slot_key, Portfolio(), from_text: Portfolio.read, on.outside_change: follow_slot())

  // What was rescued from damaged text. It takes the slot's place until the next save hands it
  // over.
  var rescued: Portfolio? = none

  // That text, so that it's only rescued and warned of once, even if it can't be saved over.
  var known_damage: Text? = none

  // The player's work.
  pub live portfolio = @rescued else @slot.value

  // The text may have been damaged since it was read, and nothing is saved over it without a word.
  pub fn change(make_change: pure fn(edit Portfolio)) {
    @slot.read_again()
    look_for_damage()
    start = @rescued.take()
    @slot.change(it => {
      if start is some(work) { it = copy work }
      make_change(edit it)
    })
  }

  // The slot doesn't count text that it can't read as an outside change.
  task follow_damage {
    run while @slot.is_unreadable

    follow_slot()
  }

  fn follow_slot() {
    look_for_damage()
    on.outside_change()
  }

  fn look_for_damage() {
    damage = if @slot.is_unreadable { Storage.get(:local, slot_key) } else { none }
    if damage == @known_damage { return }
    salvage = damage.map(text => Salvage.of(text, @portfolio))
    (@known_damage, @rescued) = (damage, salvage?.portfolio)
    if salvage is some(found) { warn(found.warning) }
  }
}
