// What's kept in the browser: the lead on each pattern that has been begun, and the best score.
import json { Json }
import ../designs/catalog { Pattern }
import ../window/grid { Across, Down, Point }
import ../window/leading { Leading }
import ../window/strip { Strip }

// Both maps go by the pattern's id. A strip is saved as its two ends, and a score in millimeters.
pub type Portfolio {
  lead: Map<Text, List<(Across, Down, Across, Down)>> = Map(),
  best: Map<Text, Int> = Map(),
}

pub Portfolio is Json

pub fn Portfolio.new() -> Portfolio { Portfolio {} }

// The lead is laid afresh, so it keeps its rules even if the saved text was edited by hand.
pub fn Portfolio.leading_for(self, pattern: Pattern) -> Leading {
  // Lead that was kept comes back as it was, strip for strip.
  claim every kept: Leading {
    if @holds(pattern, kept) { result.strips == kept.strips }
  } by {
    ends_read_back(kept.strips)
  }

  ends = @lead.get(pattern.id()) else return Leading()
  Leading.of(ends.filter_map(strip_with_ends))
}

pub fn Portfolio.keep(edit self, pattern: Pattern, leading: Leading) {
  claim @holds(pattern, leading)
  claim every other: Pattern {
    other == pattern or @lead.get(other.id()) == (old @lead).get(other.id())
  }

  claim identical(@best, old @best)

  @lead[pattern.id()] = leading.strips.map(ends_of)
}

pub spec fn Portfolio.holds(self, pattern: Pattern, leading: Leading) -> Bool {
  @lead.get(pattern.id()) is some(ends) and ends == leading.strips.map(ends_of)
}

fn ends_of(strip: Strip) -> (Across, Down, Across, Down) {
  (strip.from.x, strip.from.y, strip.to.x, strip.to.y)
}

fn strip_with_ends(ends: (Across, Down, Across, Down)) -> Strip? {
  (x1, y1, x2, y2) = ends
  Strip.between(Point { x: x1, y: y1 }, Point { x: x2, y: y2 })
}

proof fn ends_read_back(strips: [Strip]) {
  claim strips.map(ends_of).filter_map(strip_with_ends) == strips
}

// The browser keeps a portfolio as JSON.
pub proof fn survives_storage(portfolio: Portfolio) {
  claim json.try_decode<Portfolio>(json.encode(portfolio)) == some(portfolio)
}

pub fn Portfolio.best_for(self, pattern: Pattern) -> Int? { @best.get(pattern.id()) }

pub fn Portfolio.record_score(edit self, pattern: Pattern, millimeters: Int) {
  claim @best_for(pattern) == min(millimeters, (old self).best_for(pattern) else millimeters)
  claim every other: Pattern {
    other == pattern or @best_for(other) == (old self).best_for(other)
  }

  claim identical(@lead, old @lead)

  if @best_for(pattern) is some(best) and best <= millimeters { return }
  @best[pattern.id()] = millimeters
}
