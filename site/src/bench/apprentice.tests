// Asking the apprentice for a hand, as a player does it.
import test_tabs { css, wait }
import ../testing/paths { subpaths }
import ../testing/player {
  drag, draw, lead_path, lead_used, let_the_apprentice_finish, open_pattern,
}

with test_tabs

test "the apprentice mends a pane whose lead is 3 mm off its border" {
  set_time_limit(3m)
  tab = open_pattern("fruit-1")
  draw(tab, [(0, 544), (480, 544)])
  let_the_apprentice_finish(tab)
  expect tab.count(css(".finding")) == 0
}

test "the apprentice lays all of a lifted border, even the end of a leg that a line has cut" {
  set_time_limit(3m)
  tab = open_pattern("boats-86")
  tab.click("Trace every border")
  draw(tab, [(259, 316), (162, 461)])
  tab.click("Lift")
  drag(tab, [(224, 413)])
  expect lead_used(tab) == "5,245 mm" and tab.count(css(".rule-color .finding")) == 1
  let_the_apprentice_finish(tab, within: 20)
  expect tab.texts(css(".finding")) == []
}

test "the lead that it lays gleams for a moment, and is one step" {
  set_time_limit(2m)
  tab = open_pattern("birds-1")
  tab.click("Trace every border")
  before = subpaths(lead_path(tab))
  expect lead_used(tab) == "5,534 mm" and tab.count(css(".fresh")) == 0
  tab.click("Have the apprentice mend one")
  expect lead_used(tab) == "5,548 mm"
  expect subpaths(tab.attribute(css(".fresh"), "d") else "")
    == subpaths(lead_path(tab)).filter(strip => not before.has(strip))
  wait(2s)
  expect tab.count(css(".fresh")) == 0
  tab.click("Undo")
  expect lead_used(tab) == "5,534 mm"
}
