// Saved work that can't be read, as a player meets it.
import test_tabs { BrowserTab, css, open_tab, wait }
import ./player { lead_used, let_the_apprentice_finish }

with test_tabs

fn finish_fruit_and_birds() -> BrowserTab {
  tab = open_tab("/")
  for id in ["fruit-1", "birds-1"] {
    tab.visit("/?pattern={id}")
    tab.click("Trace every border")
    let_the_apprentice_finish(tab)
    tab.click("Hand it to the glazier")
    wait(1s)
  }

  tab
}

fn saved_text(tab: BrowserTab) -> Text { tab.stored(:local, "portfolio") else "" }
fn best(tab: BrowserTab) -> List<Text> { tab.texts(css(".best dd")) }
fn warnings(tab: BrowserTab) -> Text { tab.texts(css("[data-kind=warning]")).join(" ") }

test "one damaged number costs just that pattern's lead, and the page names the pattern" {
  set_time_limit(5m)
  tab = finish_fruit_and_birds()
  (start, some(numbers)) = saved_text(tab).cut_text(`"fruit-1":[[`) else panic("no lead is saved")
  damaged = start + `"fruit-1":[[999,` + (numbers.cut(',').1 else "")
  tab.store(:local, "portfolio", damaged, is_heard: false)
  tab.visit("/?pattern=birds-1")
  expect lead_used(tab) == "6,481 mm" and best(tab) == ["6,481 mm"]
  expect warnings(tab).contains("couldn't be read: the lead of Fruit 1.")

  tab.click("Fruit")
  expect lead_used(tab) == "0 mm" and best(tab) == ["6,251 mm"]
  tab.click("Open my best, 6,251 mm")
  expect lead_used(tab) == "6,251 mm"

  tab.visit("/?pattern=birds-1")
  expect lead_used(tab) == "6,481 mm" and best(tab) == ["6,481 mm"] and warnings(tab) == ""
  expect tab.stored(:local, "portfolio.unread") == damaged
}

test "if the saved text can't be read at all, the page opens bare and says so" {
  set_time_limit(5m)
  tab = finish_fruit_and_birds()
  whole = saved_text(tab)
  damaged = whole.first_bytes(whole.size - 5)
  tab.store(:local, "portfolio", damaged, is_heard: false)
  tab.visit("/?pattern=birds-1")
  expect lead_used(tab) == "0 mm" and best(tab) == []
  expect warnings(tab).contains("Your saved work couldn't be read")
  tab.click("Open my best, 6,481 mm")
  expect lead_used(tab) == "6,481 mm" and tab.stored(:local, "portfolio.unread") == damaged
}

test "a first visit has no warning" {
  tab = open_tab("/")
  wait(1s)
  expect warnings(tab) == ""
}
