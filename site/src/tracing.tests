// Tracing the borders by hand, as a player does it.
import test_tabs { css, open_tab }
import ./designs/catalog { first_pattern }
import ./player { drag, lead_used }
import ./window/plane { Vec }
import ./window/reworking { run_through }
import ./window/samples { line }

with test_tabs

test "a border that the lead at its two ends would hide is traced with them" {
  set_time_limit(3m)
  tab = open_tab("/")
  tab.resize(1280, 860)
  borders = first_pattern.design().borders
  var left = borders.minus(line([(301, 319), (303, 317)]))
  while left.strips.max_by(strip => strip.length()) is some(strip) {
    middle = Vec.of(strip.from).toward(Vec.of(strip.to), 0.5).rounded()
    drag(tab, [(middle.x, middle.y)])
    left = left.minus(run_through(strip, borders))
  }

  expect tab.texts(css(".rule-color .finding")) == []
  expect lead_used(tab) == "5,534 mm"
}
