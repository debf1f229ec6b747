// Lead that's kept through a reload and shared between tabs, as a player meets it.
import test_tabs { open_tab }
import ../testing/player { draw, lead_path, lead_used, open_pattern, open_with_lead }

with test_tabs

test "a reload brings back the very same strips, with all their rounded joints" {
  set_time_limit(2m)
  tab = open_pattern("fruit-40")
  tab.click("Trace every border")
  draw(tab, [(0, 242), (480, 530), (33, 0), (251, 600)])
  laid = lead_path(tab)
  tab.reload()
  expect lead_path(tab) == laid and lead_used(tab) != "0 mm"
}

test "two tabs share a pattern, and leave each other's other patterns alone" {
  (first, second, third) = (open_tab("/"), open_tab("/"), open_pattern("boats-1"))
  third.click("Trace every border")
  first.click("Trace every border")
  expect lead_used(second) == lead_used(first)
  second.click("Clear")
  expect lead_used(first) == "0 mm" and first.is_disabled("Undo")
  expect lead_used(third) != "0 mm" and not third.is_disabled("Undo")
}

test "lead that was saved twice over is still charged once" {
  tab = open_with_lead("birds-1", "[[9, 9, 109, 9], [159, 9, 59, 9], [5, 5, 5, 5]]")
  expect lead_used(tab) == "150 mm"
}

test "the bench still works when nothing can be saved" {
  tab = open_tab("/")
  tab.set_storage_full(true)
  tab.click("Trace every border")
  expect lead_used(tab) != "0 mm"
}
