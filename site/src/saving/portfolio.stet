// What's kept in the browser: the lead on each pattern that has been begun, and the best score.
import json { Json }
import ../bench/work { Work, is_sound }
import ../designs/catalog { Pattern }
import ../window/leading { Leading }
import ./saved_lead { SavedStrip, is_saved_form_of, restored, saved_form_of }

// Both maps go by the pattern's id. A score is in millimeters.
pub type Portfolio { lead: Map<Text, List<SavedStrip>> = Map(), best: Map<Text, Int> = Map() }
  // Saved text that breaks these is damaged, and isn't read as it stands.
  claim every id, _ in @lead { is_an_id(id) }
  claim every id, score in @best { is_an_id(id) and score >= 0 }
  claim every method except [record_score] { identical(@best, old @best) }

pub Portfolio is Json

pub fn Portfolio.new() -> Portfolio { Portfolio {} }

fn is_an_id(id: Str) -> Bool { Pattern.from_id(id) is some(pattern) and pattern.id() == id }

// This is none if any of the text would be lost. See salvage.stet for what's done then.
pub fn Portfolio.read(text: Str) -> Portfolio? {
  json.decode_strict<Portfolio>(text) catch _ { return none }
}

pub fn Portfolio.leading_for(self, pattern: Pattern) -> Leading {
  // Lead that was kept comes back as it was, strip for strip.
  claim every kept: Leading {
    if @holds(pattern, kept) { result.strips == kept.strips }
  }

  ends = @lead.get(pattern.id()) else return Leading()
  restored(ends)
}

pub fn Portfolio.keep(edit self, pattern: Pattern, leading: Leading) {
  claim @holds(pattern, leading)
  claim every other: Pattern {
    other == pattern or @lead.get(other.id()) == (old @lead).get(other.id())
  }

  @lead[pattern.id()] = saved_form_of(leading)
}

pub spec fn Portfolio.holds(self, pattern: Pattern, leading: Leading) -> Bool {
  @lead.get(pattern.id()) is some(ends) and is_saved_form_of(ends, leading)
}

// The browser keeps a portfolio as JSON.
pub proof fn survives_storage(portfolio: Portfolio) {
  claim Portfolio.read(json.encode(portfolio)) == some(portfolio)
}

pub fn Portfolio.best_for(self, pattern: Pattern) -> Int? { @best.get(pattern.id()) }

pub fn Portfolio.has_scores(self) -> Bool { not @best.is_empty() }

pub fn Portfolio.record_score(edit self, work: Work) {
  spec before = (old self).best_for(work.pattern)
  spec bill = work.leading.millimeters()
  claim if work.stage == :lit { @best_for(work.pattern) == min(bill, before else bill) }

  // A best score only ever comes from a sound window, made for that pattern.
  claim every pattern: Pattern {
    @best_for(pattern) == (old self).best_for(pattern)
      or (pattern == work.pattern and work.stage == :lit and is_sound(work.leading, work.pattern))
  }

  claim identical(@lead, old @lead)

  if work.stage != :lit { return }
  millimeters = work.leading.millimeters()
  if @best_for(work.pattern) is some(best) and best <= millimeters { return }
  @best[work.pattern.id()] = millimeters
}
