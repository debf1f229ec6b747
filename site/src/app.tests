import test_tabs { css, open_tab }
import ./testing/player { drag, draw, lead_path, lead_used, open_pattern }

with test_tabs

test "the page opens on a pattern with no lead" {
  tab = open_tab("/")
  expect tab.attribute(css(".window"), "aria-label") == "Kingfisher at noon"
  expect lead_used(tab) == "0 mm" and tab.count(css(".pane")) == 0
  expect tab.is_disabled("Undo") and tab.is_disabled("Clear")
}

test "a line is drawn where it was dragged, and charged once however often it's drawn" {
  tab = open_tab("/")
  draw(tab, [(-8, 40), (30, 4)])
  expect lead_path(tab) == "M0 40L30 0"
  expect lead_used(tab) == "50 mm" and tab.count(css(".pane")) == 1
  draw(tab, [(30, 0), (0, 40)])
  expect lead_used(tab) == "50 mm"
  tab.click("Undo")
  expect lead_used(tab) == "0 mm"
  tab.click("Redo")
  expect lead_used(tab) == "50 mm"
}

test "a line along the frame is no step at all, and a new line leaves nothing to redo" {
  set_time_limit(2m)
  tab = open_pattern("birds-1")
  draw(tab, [(0, 100), (0, 300)])
  expect lead_used(tab) == "0 mm" and tab.is_disabled("Undo") and tab.stored_keys(:local) == []
  draw(tab, [(0, 40), (30, 0)])
  tab.click("Undo")
  draw(tab, [(350, 150), (430, 150)])
  expect lead_used(tab) == "80 mm" and tab.is_disabled("Redo")
  tab.click("Undo")
  expect lead_used(tab) == "0 mm"
}

test "a line can be bent, and then lifted" {
  tab = open_tab("/")
  draw(tab, [(350, 150), (430, 150)])
  tab.click("Bend")
  drag(tab, [(390, 150), (390, 180)])
  expect lead_used(tab) == "100 mm"
  tab.click("Lift")
  drag(tab, [(370, 165)])
  expect lead_used(tab) == "0 mm"
}

test "tracing everything twice is one step, and clearing can be undone" {
  tab = open_tab("/")
  tab.click("Trace every border")
  traced = lead_used(tab)
  tab.click("Trace every border")
  tab.click("Clear")
  expect lead_used(tab) == "0 mm" and traced != "0 mm"
  tab.click("Undo")
  expect lead_used(tab) == traced
  tab.click("Undo")
  expect lead_used(tab) == "0 mm" and tab.is_disabled("Undo")
}

test "changing tools forgets a line that's half drawn" {
  tab = open_tab("/")
  tab.click("Draw")
  drag(tab, [(350, 150)])
  expect tab.count(css(".anchor")) == 1
  tab.click("Lift")
  tab.click("Draw")
  drag(tab, [(430, 150)])
  expect lead_used(tab) == "0 mm"
}

test "a finger draws, and a second finger calls the line off" {
  tab = open_tab("/")
  tab.click("Draw")
  for is_interrupted in [true, false] {
    tab.finger_down(css(".sheet"), 370.0, 150.0)
    tab.finger_move(css(".sheet"), 430.0, 150.0)
    if is_interrupted {
      tab.finger_down(css(".sheet"), 100.0, 420.0, finger: 2)
      tab.finger_up(finger: 2)
    }

    tab.finger_up()
    expect lead_used(tab) == if is_interrupted { "0 mm" } else { "60 mm" }
  }
}

test "the page fits a phone" {
  tab = open_tab("/")
  tab.resize(360, 740)
  tab.click("Trace every border")
  expect not tab.overflows_horizontally(css("html"))
  window = tab.bounding_box(css(".sheet"))
  expect window.x >= 0.0 and window.x + window.width <= 360.0
}

test "the page survives being poked at random" {
  set_time_limit(3m)
  open_tab("/").run_random_steps(60)
}
