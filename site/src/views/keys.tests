import test_tabs { css, open_tab }
import ../testing/player { drag, lead_path, lead_used, open_with_lead, point }

with test_tabs

test "a line can be drawn, undone and redone from the keyboard" {
  tab = open_tab("/")
  tab.focus(css(".sheet"))

  // From the middle of the window, this goes to (390, 200), and then to (420, 160).
  for key in ["shift+right"].repeat(6) + ["shift+up"].repeat(4) { tab.press(key) }
  for key in ["d", "enter", "shift+right", "right", "shift+up", "up", "up", "up", "enter"] {
    tab.press(key)
  }

  expect lead_path(tab) == "M390 200L420 160"
  tab.press("ctrl+z")
  expect lead_used(tab) == "0 mm" and tab.count(css(".anchor")) == 0
  tab.press("ctrl+shift+z")
  expect lead_used(tab) == "50 mm"
}

test "a key that's pressed in the middle of a drag calls it off" {
  tab = open_tab("/")
  for key in ["escape", "l", "g", "ctrl+z"] {
    tab.press("d")
    point(tab, (360, 150))
    tab.pointer_down()
    point(tab, (440, 150))
    expect tab.texts(css(".length")) == ["80 mm"]
    tab.press(key)
    tab.pointer_up()
    expect lead_used(tab) == "0 mm"
  }
}

test "Space doesn't lift lead from the middle of the window after the mouse has left it" {
  set_time_limit(2m)
  tab = open_tab("/")
  tab.click("Trace every border")
  tab.click("Lift")
  drag(tab, [(400, 200)])
  tab.hover("How to play")
  tab.press("space")
  expect lead_used(tab) == "5,534 mm"
}

test "with any tool, a key acts only where the pointer was already showing" {
  set_time_limit(4m)
  tab = open_with_lead("birds-1", "[[200,300,280,300]]")
  tab.focus(css(".sheet"))
  tab.press(each("t", "d", "b", "l"))

  // Handing the window in puts the pointer away.
  for key in each([], ["left", "g", "g"]) { tab.press(key) }
  expect tab.count(css(".sight")) == 0

  // The key may be held down, as Space is to scroll.
  click = each("enter", "space")
  tab.key_down(click)
  for _ in 0..each(0, 1) { tab.key_repeat(click) }
  tab.key_up(click)
  expect lead_used(tab) == "80 mm" and tab.count(css(".anchor")) == 0

  // Now that it shows, the same key works.
  expect tab.count(css(".sight")) == 1
  tab.press(click)
  expect lead_used(tab) != "80 mm" or tab.count(css(".anchor")) == 1
}

// The border runs from (301, 319) to (303, 317), and other lead is nearer to every fifth
// millimeter.
test "a short line between two forks can be lifted from the keyboard" {
  set_time_limit(2m)
  tab = open_tab("/")
  tab.click("Trace every border")
  tab.focus(css(".sheet"))
  for key in ["shift+right", "right", "alt+right", "down", "down", "alt+up"].repeat(2) {
    tab.press(key)
  }

  for key in ["l", "enter"] { tab.press(key) }
  expect lead_used(tab) == "5,531 mm"
}

test "the keyboard can put the pointer on any millimeter" {
  set_time_limit(2m)
  tab = open_tab("/")
  tab.focus(css(".sheet"))
  var x = 240, y = 300
  for (key, across, down) in [("right", 1, 0), ("down", 0, 1), ("left", -1, 0), ("up", 0, -1)] {
    for (held, step) in [("shift+", 25), ("", 5)] + [("alt+", 1)].repeat(4) {
      tab.press("{held}{key}")
      (x, y) = (x + across * step, y + down * step)
      expect ["cx", "cy"].map(name => tab.attribute(css(".sight"), name) else "") == ["{x}", "{y}"]
    }
  }
}

test "the help opens and closes" {
  tab = open_tab("/")
  tab.click("How to play")
  expect tab.is_visible("Let go of a line")
  tab.click("To the bench")
  expect not tab.is_visible("Let go of a line")
}
