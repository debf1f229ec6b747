import test_tabs { css, open_tab }
import ../testing/player { draw, lead_path, lead_used, open_pattern, open_with_lead }

with test_tabs

test "the book turns its pages, round the end too, and the address follows" {
  tab = open_pattern("boats-1")
  tab.click("Previous pattern")
  expect tab.is_visible("No. 99 of 99") and tab.address() == "/?pattern=boats-99"
  tab.click("Next pattern")
  tab.click("Next pattern")
  tab.click("Birds")
  expect tab.texts(css(".book h2")) == ["Cardinal by moonlight"]
}

test "an address that names no pattern opens the first" {
  for id in ["boats-0", "boats-100", "cats-1", "fruit"] {
    expect open_pattern(id).texts(css(".book h2")) == ["Kingfisher at noon"]
  }
}

test "each pattern keeps its own lead, and Undo never brings in another's" {
  tab = open_tab("/")
  tab.click("Trace every border")
  traced = lead_used(tab)
  tab.click("Fruit")
  expect lead_used(tab) == "0 mm" and tab.is_disabled("Undo")
  tab.back()
  expect lead_used(tab) == traced
  tab.reload()
  expect lead_used(tab) == traced
}

test "a reload brings back the very same strips, with all their rounded joints" {
  set_time_limit(2m)
  tab = open_pattern("fruit-40")
  tab.click("Trace every border")
  draw(tab, [(0, 242), (480, 530), (33, 0), (251, 600)])
  laid = lead_path(tab)
  tab.reload()
  expect lead_path(tab) == laid and lead_used(tab) != "0 mm"
}

test "two tabs share a pattern, and leave each other's other patterns alone" {
  (first, second, third) = (open_tab("/"), open_tab("/"), open_pattern("boats-1"))
  third.click("Trace every border")
  first.click("Trace every border")
  expect lead_used(second) == lead_used(first)
  second.click("Clear")
  expect lead_used(first) == "0 mm" and first.is_disabled("Undo")
  expect lead_used(third) != "0 mm" and not third.is_disabled("Undo")
}

test "lead that was saved twice over is still charged once" {
  tab = open_with_lead("birds-1", "[[9, 9, 109, 9], [159, 9, 59, 9], [5, 5, 5, 5]]")
  expect lead_used(tab) == "150 mm"
}

test "the bench still works when nothing can be saved" {
  tab = open_tab("/")
  tab.set_storage_full(true)
  tab.click("Trace every border")
  expect lead_used(tab) != "0 mm"
}
