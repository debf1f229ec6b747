import test_tabs { css, open_tab }
import ../testing/player { draw, open_pattern }

with test_tabs

test "a window with no lead comes back uncut, with its mixed colors marked" {
  tab = open_tab("/")
  expect tab.count(css(".strays")) == 0
  tab.click("Hand it to the glazier")
  expect tab.texts(css(".remark")) == ["“I won't cut 1 pane of mixed colors.”"]
  expect tab.count(css(".strays")) == 1 and tab.count(css(".glow")) == 0
}

test "a notch cracks its pane from the tip to the far side" {
  tab = open_tab("/")
  draw(tab, [(360, 120), (410, 160), (460, 120), (460, 240), (360, 240), (360, 120)])
  expect tab.count(css(".crack")) == 0
  tab.click("Hand it to the glazier")
  expect tab.texts(css(".remark"))
    == ["“I won't cut 1 pane of mixed colors. 1 pane cracked under my cutter.”"]
  crack = tab.attribute(css(".crack .gap"), "d") else ""
  expect crack.starts_with("M410 160L") and crack.ends_with("L410 240")
  tab.click("Undo")
  expect tab.count(css(".crack")) == 0 and tab.is_visible("Hand it to the glazier")
}

test "a pane cracks from an island that stands on its rim" {
  set_time_limit(2m)
  tab = open_pattern("birds-1")
  draw(tab, [(350, 110), (465, 110), (465, 250), (350, 250), (350, 110)])
  draw(tab, [(410, 250), (390, 210), (430, 210), (410, 250)])
  tab.click("Hand it to the glazier")
  expect tab.has_text(css(".remark"), "1 pane cracked under my cutter.")
  expect tab.count(css(".crack")) == 1
}

test "a seam folds the window along itself" {
  tab = open_tab("/")
  draw(tab, [(0, 580), (480, 580)])
  tab.click("Hand it to the glazier")
  expect tab.has_text(css(".remark"), "It folded like a book.")
  expect tab.attribute(css(".flap"), "style") is some(style) and style.contains("50% 93.75%")
  tab.click("Back to the bench")
  expect tab.count(css(".flap")) == 0
}
