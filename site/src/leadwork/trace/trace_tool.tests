// Tracing the borders by hand, as a player does it.
import test_tabs { css }
import ../../designs/catalog { first_pattern }
import ../../testing/paths { subpaths }
import ../../testing/player {
  drag, draw, lead_path, lead_used, let_the_apprentice_finish, open_pattern,
}
import ../../testing/samples { line }
import ../../window/plane { Vec }
import ../../window/runs { run_through }

with test_tabs

test "a border that the lead at its two ends would hide is traced with them" {
  set_time_limit(3m)
  tab = open_pattern("birds-1")
  borders = first_pattern.design().borders
  var left = borders.minus(line([(301, 319), (303, 317)]))
  while left.strips.max_by(strip => strip.length()) is some(strip) {
    middle = Vec.of(strip.from).toward(Vec.of(strip.to), 0.5).rounded()
    drag(tab, [(middle.x, middle.y)])
    left = left.minus(run_through(strip, borders))
  }

  expect tab.texts(css(".rule-color .finding")) == []
  expect lead_used(tab) == "5,534 mm"
}

// In this pattern the table's edge is at y = 547.
test "Trace moves lead that's 3 mm off onto the border, with the line that met it, in one step" {
  set_time_limit(2m)
  tab = open_pattern("fruit-1")
  draw(tab, [(0, 544), (480, 544)])
  draw(tab, [(100, 544), (100, 600)])
  expect lead_used(tab) == "536 mm"
  tab.click("Trace")
  for _ in 0..2 {
    drag(tab, [(300, 549)])
    expect lead_used(tab) == "533 mm" and tab.has_text(css(".remark"), "I can cut 2 of 3 panes.")
  }

  joints = subpaths(lead_path(tab)).flat_map(ends => ends)
  expect joints.filter(((_, y)) => y != 547.0) == [(100.0, 600.0)]
  expect tab.count(css(".rule-color .finding")) == 1 and tab.count(css(".rule-notch .finding")) == 0
  tab.click("Undo")
  expect lead_used(tab) == "536 mm"
}

test "so does tracing every border, and the apprentice can then finish the window" {
  set_time_limit(3m)
  tab = open_pattern("fruit-1")
  draw(tab, [(0, 544), (480, 544)])
  tab.click("Trace every border")
  expect lead_used(tab) == "5,418 mm" and tab.has_text(css(".remark"), "of 20 panes")
  expect tab.texts(css(".rule-color .finding")) == []
  let_the_apprentice_finish(tab)
}

test "tracing every border a second time changes no strip" {
  set_time_limit(2m)
  tab = open_pattern("boats-8")
  draw(tab, [(33, 104), (55, 139)])
  tab.click("Trace every border")
  once = lead_path(tab)
  tab.click("Trace every border")
  expect lead_path(tab) == once
}
