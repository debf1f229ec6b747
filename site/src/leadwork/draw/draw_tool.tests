// Going over lead that's already there, as a player does it.
import test_tabs { BrowserTab, css }
import ../../testing/player { drag, draw, lead_used, open_pattern, strips_on_show }
import ./drift { has_stayed }

with test_tabs

fn has_panes(tab: BrowserTab, count: Int) -> Bool {
  tab.has_text(css(".remark"), "of {count} panes")
}

fn has_flaw(tab: BrowserTab, flaw: Str) -> Bool {
  tab.texts(css(".finding")).any(finding => finding.contains(flaw))
}

test "a line that stopped short is charged once when it's drawn again to the frame" {
  set_time_limit(2m)
  tab = open_pattern("birds-1")
  draw(tab, [(0, 455), (300, 457)])
  draw(tab, each([(0, 455), (480, 455)], [(480, 455), (0, 455)]))
  expect lead_used(tab) == "480 mm"
  expect has_panes(tab, 2) and tab.count(css(".rule-seam .finding")) == 1
  expect not has_flaw(tab, "slit")
}

test "going over the middle of a kinked line adds nothing" {
  set_time_limit(2m)
  tab = open_pattern("birds-1")
  draw(tab, [(0, 455), (240, 457), (480, 455)])
  draw(tab, [(40, 455), (440, 455)])
  expect lead_used(tab) == "480 mm"
  expect has_panes(tab, 2) and not has_flaw(tab, "neck")
}

test "going over part of a line that crosses borders adds nothing" {
  set_time_limit(2m)
  tab = open_pattern("fruit-40")
  tab.click("Trace every border")
  draw(tab, [(0, 242), (480, 530)])
  expect lead_used(tab) == "5,884 mm" and has_panes(tab, 29)
  draw(tab, [(110, 308), (445, 509)])
  expect lead_used(tab) == "5,884 mm" and has_panes(tab, 29)
}

test "a line that's carried on across borders is charged for the new part" {
  set_time_limit(2m)
  tab = open_pattern("boats-94")
  tab.click("Trace every border")
  draw(tab, [(0, 459), (353, 513)])
  expect lead_used(tab) == "5,669 mm"
  draw(tab, [(0, 459), (480, 533)])
  expect lead_used(tab).replace(",", "").replace(" mm", "").to_int() is some(5794..=5800)
  expect not has_flaw(tab, "slit")
}

test "tracing a border whose lead has moved a little adds nothing" {
  set_time_limit(2m)
  tab = open_pattern("fruit-1")
  drag(tab, [(100, 550)])
  tab.click("Bend")
  drag(tab, [(224, 547), (224, 533), (224, 545)])
  tab.click("Trace")
  drag(tab, [(100, 550)])
  expect lead_used(tab) == "480 mm"
  expect has_panes(tab, 2) and not has_flaw(tab, "neck")
}

test "a branch at a narrow angle is charged in full" {
  set_time_limit(2m)
  tab = open_pattern("birds-1")
  draw(tab, [(0, 455), (480, 455)])
  draw(tab, [(100, 455), (480, 435)])
  expect lead_used(tab) == "861 mm" and has_panes(tab, 3)
}

test "a line that parts from old lead by 4 mm is laid, and by 3 mm it isn't" {
  set_time_limit(2m)
  (kink, bill, panes) = each((459, "960 mm", 3), (458, "480 mm", 2))
  tab = open_pattern("birds-1")
  draw(tab, [(0, 455), (240, kink), (480, 455)])
  draw(tab, [(0, 455), (480, 455)])
  expect lead_used(tab) == bill and has_panes(tab, panes)
}

test "tracing every border leaves out one that has been drawn by hand" {
  set_time_limit(2m)
  tab = open_pattern("fruit-1")
  tab.click("Trace every border")
  (bill, remark) = (lead_used(tab), tab.texts(css(".remark")))
  tab.click("Clear")
  draw(tab, [(0, 546), (480, 549)])
  tab.click("Trace every border")
  expect lead_used(tab) == bill and tab.texts(css(".remark")) == remark
}

test "the same drag snaps to the same joint on the frame, and is charged once" {
  set_time_limit(2m)
  tab = open_pattern("birds-97")
  tab.click("Trace every border")
  for _ in 0..2 {
    draw(tab, [(0, 439), (480, 502)])
    expect lead_used(tab) == "5,968 mm"
  }
}

test "a line that's crossed at a narrow angle stays where it is, and is charged once" {
  set_time_limit(2m)
  tab = open_pattern("fruit-52")
  tab.click("Trace every border")
  (first, second) = ([(0, 86), (480, 422)], [(0, 111), (480, 392)])
  draw(tab, first)
  before = strips_on_show(tab)
  draw(tab, second)
  expect has_stayed(before, strips_on_show(tab))
  (bill, remark) = (lead_used(tab), tab.texts(css(".remark")))
  for again in [first, second] {
    draw(tab, again)
    expect lead_used(tab) == bill and tab.texts(css(".remark")) == remark
  }
}
