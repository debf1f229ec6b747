// The sound window with the least lead that has been handed in for one pattern.
import json { Json }
import ../bench/work { Work, is_sound }
import ../window/leading { Leading }
import ./saved_lead { SavedStrip, is_saved_form_of, restored, saved_form_of }

pub type BestWindow { lead: List<SavedStrip> }

pub BestWindow is Json

pub fn BestWindow.leading(self) -> Leading {
  // It comes back as it was, strip for strip.
  claim every kept: Leading {
    if @holds(kept) { result.strips == kept.strips }
  }

  restored(@lead)
}

pub spec fn BestWindow.holds(self, leading: Leading) -> Bool { is_saved_form_of(@lead, leading) }

// What to keep in place of `kept`, now that this work has been judged. It's none if that stays.
pub fn replacement_for(kept: BestWindow?, work: Work) -> BestWindow? {
  spec bill = work.leading.millimeters()
  spec is_beaten = kept is some(best)
    and is_sound(best.leading(), work.pattern)
    and best.leading().millimeters() < bill

  // On a tie, the later window is kept.
  claim (result is not none) == (work.stage == :lit and not is_beaten)

  // A sound window is never turned away for one that the glazier would reject.
  claim if work.stage == :lit and result is none {
    kept is some(best) and is_sound(best.leading(), work.pattern)
  }

  // What's kept is that very lead, and it's sound.
  claim if result is some(window) {
    window.holds(work.leading) and is_sound(work.leading, work.pattern)
  }

  if work.stage != :lit { return none }

  // It was sound when it was kept, but its picture may have been mended since.
  if kept?.leading() is some(best) and best.millimeters() < work.leading.millimeters() {
    if is_sound(best, work.pattern) { return none }
  }

  BestWindow { lead: saved_form_of(work.leading) }
}

// The browser keeps it as JSON.
pub proof fn survives_storage(window: BestWindow) {
  claim json.try_decode<BestWindow>(json.encode(window)) == some(window)
}
