import test_tabs { css, open_tab }
import ../player { drag, lead_used, point }

with test_tabs

test "a line can be drawn, undone and redone from the keyboard" {
  tab = open_tab("/")
  tab.focus(css(".sheet"))

  // From the middle of the window, this goes to (390, 200), and then to (420, 160).
  for key in ["shift+right"].repeat(6) + ["shift+up"].repeat(4) { tab.press(key) }
  for key in ["d", "enter", "shift+right", "right", "shift+up", "up", "up", "up", "enter"] {
    tab.press(key)
  }

  expect tab.attribute(css(".leadwork .lead"), "d") == "M390 200L420 160"
  tab.press("ctrl+z")
  expect lead_used(tab) == "0 mm" and tab.count(css(".anchor")) == 0
  tab.press("ctrl+shift+z")
  expect lead_used(tab) == "50 mm"
}

test "a key that's pressed in the middle of a drag calls it off" {
  tab = open_tab("/")
  for key in ["escape", "l", "g", "ctrl+z"] {
    tab.press("d")
    point(tab, (360, 150))
    tab.pointer_down()
    point(tab, (440, 150))
    expect tab.texts(css(".length")) == ["80 mm"]
    tab.press(key)
    tab.pointer_up()
    expect lead_used(tab) == "0 mm"
  }
}

test "Space doesn't lift lead from the middle of the window after the mouse has left it" {
  set_time_limit(2m)
  tab = open_tab("/")
  tab.click("Trace every border")
  tab.click("Lift")
  drag(tab, [(400, 200)])
  tab.hover("How to play")
  tab.press("space")
  expect lead_used(tab) == "5,534 mm"
}

test "the help opens and closes" {
  tab = open_tab("/")
  tab.click("How to play")
  expect tab.is_visible("Let go of a line")
  tab.click("To the bench")
  expect not tab.is_visible("Let go of a line")
}
