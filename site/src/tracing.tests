// Tracing the borders by hand, as a player does it.
import test_tabs { css }
import ./designs/catalog { first_pattern }
import ./testing/paths { corners, enclosed_area, subpaths }
import ./testing/player {
  drag, draw, lead_path, lead_used, let_the_apprentice_finish, open_pattern,
}
import ./testing/samples { line }
import ./window/plane { Vec }
import ./window/reworking { run_through }

with test_tabs

test "a border that the lead at its two ends would hide is traced with them" {
  set_time_limit(3m)
  tab = open_pattern("birds-1")
  borders = first_pattern.design().borders
  var left = borders.minus(line([(301, 319), (303, 317)]))
  while left.strips.max_by(strip => strip.length()) is some(strip) {
    middle = Vec.of(strip.from).toward(Vec.of(strip.to), 0.5).rounded()
    drag(tab, [(middle.x, middle.y)])
    left = left.minus(run_through(strip, borders))
  }

  expect tab.texts(css(".rule-color .finding")) == []
  expect lead_used(tab) == "5,534 mm"
}

// In this pattern the table's edge is at y = 547.
test "Trace moves lead that's 3 mm off onto the border, with the line that met it, in one step" {
  set_time_limit(2m)
  tab = open_pattern("fruit-1")
  draw(tab, [(0, 544), (480, 544)])
  draw(tab, [(100, 544), (100, 600)])
  expect lead_used(tab) == "536 mm"
  tab.click("Trace")
  for _ in 0..2 {
    drag(tab, [(300, 549)])
    expect lead_used(tab) == "533 mm" and tab.has_text(css(".remark"), "I can cut 2 of 3 panes.")
  }

  joints = subpaths(lead_path(tab)).flat_map(ends => ends)
  expect joints.filter(((_, y)) => y != 547.0) == [(100.0, 600.0)]
  expect tab.count(css(".rule-color .finding")) == 1 and tab.count(css(".rule-notch .finding")) == 0
  tab.click("Undo")
  expect lead_used(tab) == "536 mm"
}

test "so does tracing every border, and the apprentice can then finish the window" {
  set_time_limit(3m)
  tab = open_pattern("fruit-1")
  draw(tab, [(0, 544), (480, 544)])
  tab.click("Trace every border")
  expect lead_used(tab) == "5,418 mm" and tab.has_text(css(".remark"), "of 20 panes")
  expect tab.texts(css(".rule-color .finding")) == []
  let_the_apprentice_finish(tab)
}

test "tracing every border a second time changes no strip" {
  set_time_limit(2m)
  tab = open_pattern("boats-8")
  draw(tab, [(33, 104), (55, 139)])
  tab.click("Trace every border")
  once = lead_path(tab)
  tab.click("Trace every border")
  expect lead_path(tab) == once
}

test "the apprentice mends a pane whose lead is 3 mm off its border" {
  set_time_limit(3m)
  tab = open_pattern("fruit-1")
  draw(tab, [(0, 544), (480, 544)])
  let_the_apprentice_finish(tab)
  expect tab.count(css(".finding")) == 0
}

test "the apprentice lays all of a lifted border, even the end of a leg that a line has cut" {
  set_time_limit(3m)
  tab = open_pattern("boats-86")
  tab.click("Trace every border")
  draw(tab, [(259, 316), (162, 461)])
  tab.click("Lift")
  drag(tab, [(224, 413)])
  expect lead_used(tab) == "5,245 mm" and tab.count(css(".rule-color .finding")) == 1
  let_the_apprentice_finish(tab, within: 20)
  expect tab.texts(css(".finding")) == []
}

test "stray color that lead covers has ticks from end to end, on top of the lead and its seam" {
  set_time_limit(2m)
  tab = open_pattern("fruit-1")
  draw(tab, [(0, 544), (480, 544)])
  tab.click("Umber: 1,440 mm² stray, 400 allowed")
  expect enclosed_area(tab.attribute(css(".culprit ~ .strays"), "d") else "").is_near(1440.0, 5.0)
  path = tab.attribute(css(".rule-seam ~ .rule-color:not(.faded) .ticks"), "d") else ""
  ticks = path.split('M').list()[1..].map(corners)

  // There's one for every 7 mm of the lead, and one on the frame at each end.
  expect ticks.size == 69 + 2 and ticks.count(ends => ends.map(it => it.1) == [543.5, 545.7]) == 69
}

// test/stray_marks.mjs looks at this pane on the screen.
test "a pane whose stray color is all under one strip of lead is mixed" {
  set_time_limit(2m)
  tab = open_pattern("boats-1")
  draw(tab, [(167, 0), (104, 77), (136, 87), (207, 0)])
  tab.click("Bend")
  drag(tab, [(167, 0), (187, 0)])
  drag(tab, [(97, 76), (124, 77)])
  expect lead_used(tab) == "227 mm" and tab.is_visible("Sky blue: 207 mm² stray, 164 allowed")
  expect lead_path(tab).contains("M124 77L187 0")
}
