// Asking the apprentice for a hand, as a player does it.
import test_tabs { css }
import ../testing/player { drag, draw, lead_used, let_the_apprentice_finish, open_pattern }

with test_tabs

test "the apprentice mends a pane whose lead is 3 mm off its border" {
  set_time_limit(3m)
  tab = open_pattern("fruit-1")
  draw(tab, [(0, 544), (480, 544)])
  let_the_apprentice_finish(tab)
  expect tab.count(css(".finding")) == 0
}

test "the apprentice lays all of a lifted border, even the end of a leg that a line has cut" {
  set_time_limit(3m)
  tab = open_pattern("boats-86")
  tab.click("Trace every border")
  draw(tab, [(259, 316), (162, 461)])
  tab.click("Lift")
  drag(tab, [(224, 413)])
  expect lead_used(tab) == "5,245 mm" and tab.count(css(".rule-color .finding")) == 1
  let_the_apprentice_finish(tab, within: 20)
  expect tab.texts(css(".finding")) == []
}
