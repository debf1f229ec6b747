import test_tabs { BrowserTab, css, open_tab, wait }
import ../testing/paths { enclosed_area, subpaths }
import ../testing/player {
  best_score, drag, draw, finish_pattern, lead_path, lead_used, let_the_apprentice_finish,
  open_pattern, point,
}

with test_tabs

fn drawn_lead(tab: BrowserTab) -> Int {
  strips = subpaths(lead_path(tab))
  length = strips.sum(ends => (ends[0].0 - ends[1].0).hypot(ends[0].1 - ends[1].1))
  length.round().to_int_clamped()
}

fn drawn_area(tab: BrowserTab) -> F64 {
  var area = 0.0
  for pane in 0..tab.count(css(".pane")) {
    area += enclosed_area(tab.attribute(css(".pane:nth-child({2 * pane + 1})"), "d") else "")
  }

  area
}

test "a sound window is lit, filled with glass, and charged for the lead that's drawn" {
  set_time_limit(2m)
  tab = open_pattern("fruit-1")
  let_the_apprentice_finish(tab)
  expect tab.count(css(".lit")) == 0 and tab.count(css(".best")) == 0
  tab.click("Hand it to the glazier")
  expect tab.count(css(".lit")) == 1 and tab.count(css(".tag")) == 0
  expect drawn_area(tab) == 480.0 * 600.0
  expect tab.has_text(css(".remark"), "All {tab.count(css(".pane"))} panes")
  expect lead_used(tab) == "{drawn_lead(tab).with_commas()} mm"
  expect best_score(tab) == [lead_used(tab)]
}

test "copying the apprentice earns one star, and an unsound window never counts as a best" {
  set_time_limit(2m)
  tab = open_tab("/")
  let_the_apprentice_finish(tab)
  tab.click("Hand it to the glazier")
  wait(5s)
  score = lead_used(tab)
  expect tab.texts(css(".par dd")) == [score]
  expect tab.is_visible("Just as much lead as the apprentice used.")
  expect tab.has_text(css(".score"), "Get down to {(drawn_lead(tab) - 1).with_commas()} mm")
  expect tab.count(css(".earned")) == 1

  tab.click("Undo")
  expect tab.count(css(".lit")) == 0
  tab.click("Hand it to the glazier")
  tab.reload()
  expect best_score(tab) == [score] and lead_used(tab) != score
}

test "the next pattern starts unlit, with no scores left over" {
  set_time_limit(2m)
  tab = open_tab("/")
  let_the_apprentice_finish(tab)
  tab.click("Hand it to the glazier")
  wait(5s)
  tab.click("Lead another window")
  expect tab.texts(css(".bill dd")) == ["0 mm", "…"] and tab.count(css(".lit")) == 0
}

test "a lit window ignores the tools, and a costlier one doesn't replace the best" {
  set_time_limit(3m)
  tab = open_tab("/")
  let_the_apprentice_finish(tab)
  tab.click("Lift")
  tab.click("Hand it to the glazier")
  score = lead_used(tab)
  drag(tab, [(100, 100), (300, 500)])
  expect lead_used(tab) == score and tab.count(css(".lit")) == 1

  draw(tab, [(360, 600), (384, 582), (408, 600)])
  tab.click("Hand it to the glazier")
  wait(5s)
  expect tab.is_visible("60 mm more than the apprentice used.") and tab.count(css(".earned")) == 1
  expect best_score(tab) == [score]
}

test "a bend that's half made is neither lit nor scored" {
  set_time_limit(2m)
  tab = open_pattern("fruit-1")
  let_the_apprentice_finish(tab)
  score = lead_used(tab)
  tab.click("Bend")
  drag(tab, [(96, 547)])
  point(tab, (96, 510))
  expect lead_used(tab) != score and tab.count(css(".tag")) > 0
  tab.press("g")
  point(tab, (96, 500))
  expect tab.count(css(".lit")) == 1 and tab.count(css(".tag")) == 0
  expect lead_used(tab) == score and best_score(tab) == [score]
}

test "the light goes out when another tab changes the lead" {
  set_time_limit(2m)
  (tab, other) = (open_tab("/"), open_tab("/"))
  let_the_apprentice_finish(tab)
  tab.click("Hand it to the glazier")
  score = lead_used(tab)
  expect tab.count(css(".lit")) == 1 and other.count(css(".lit")) == 0
  other.click("Clear")
  other.click("Hand it to the glazier")
  for each_tab in [tab, other] {
    expect each_tab.count(css(".lit")) == 0 and best_score(each_tab) == [score]
  }
}

test "a bend that saves lead on the apprentice's window earns two stars" {
  set_time_limit(3m)
  tab = open_pattern("birds-1")
  finish_pattern(tab)
  expect lead_used(tab) == "6,481 mm"
  tab.click("Bend")
  drag(tab, [(410, 276), (410, 282)])
  tab.click("Hand it to the glazier")
  wait(5s)
  expect tab.count(css(".lit")) == 1
  expect lead_used(tab) == "6,459 mm" and best_score(tab) == ["6,459 mm"]
  expect tab.count(css(".earned")) == 2 and tab.is_visible("Journeyman's work")
  expect tab.is_visible("22 mm less than the apprentice used.")
  expect tab.has_text(css(".score"), "Get down to 6,351 mm for another star.")
}
