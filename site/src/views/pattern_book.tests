import test_tabs { css, open_tab }
import ../testing/player { lead_used, open_pattern }

with test_tabs

test "the book turns its pages, round the end too, and the address follows" {
  tab = open_pattern("boats-1")
  tab.click("Previous pattern")
  expect tab.is_visible("No. 99 of 99") and tab.address() == "/?pattern=boats-99"
  tab.click("Next pattern")
  tab.click("Next pattern")
  tab.click("Birds")
  expect tab.texts(css(".book h2")) == ["Cardinal by moonlight"]
}

test "an address that names no pattern opens the first" {
  for id in ["boats-0", "boats-100", "cats-1", "fruit"] {
    expect open_pattern(id).texts(css(".book h2")) == ["Kingfisher at noon"]
  }
}

test "each pattern keeps its own lead, and Undo never brings in another's" {
  tab = open_tab("/")
  tab.click("Trace every border")
  traced = lead_used(tab)
  tab.click("Fruit")
  expect lead_used(tab) == "0 mm" and tab.is_disabled("Undo")
  tab.back()
  expect lead_used(tab) == traced
  tab.reload()
  expect lead_used(tab) == traced
}
