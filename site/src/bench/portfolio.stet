// What's kept in the browser: the lead on each pattern that has been begun, and the best score.
import json { Json }
import ../designs/catalog { Pattern }
import ../window/grid { Across, Down, Point }
import ../window/leading { Leading }
import ../window/strip { Strip }

// Both maps go by the pattern's id. A strip is saved as its two ends, and a score in millimeters.
pub type Portfolio {
  lead: Map<Text, List<(Across, Down, Across, Down)>> = Map(),
  best: Map<Text, Int> = Map(),
}

pub Portfolio is Json

pub fn Portfolio.new() -> Portfolio { Portfolio {} }

// The lead is laid afresh, so it keeps its rules even if the saved text was edited by hand.
pub fn Portfolio.leading_for(self, pattern: Pattern) -> Leading {
  ends = @lead.get(pattern.id()) else return Leading()
  Leading.of(ends.filter_map(((x1, y1, x2, y2)) => {
    Strip.between(Point { x: x1, y: y1 }, Point { x: x2, y: y2 })
  }))
}

pub fn Portfolio.keep(edit self, pattern: Pattern, leading: Leading) {
  @lead[pattern.id()] = leading.strips.map(it => (it.from.x, it.from.y, it.to.x, it.to.y))
}

pub fn Portfolio.best_for(self, pattern: Pattern) -> Int? { @best.get(pattern.id()) }

pub fn Portfolio.record_score(edit self, pattern: Pattern, millimeters: Int) {
  claim @best_for(pattern) == min(millimeters, (old self).best_for(pattern) else millimeters)

  if @best_for(pattern) is some(best) and best <= millimeters { return }
  @best[pattern.id()] = millimeters
}
