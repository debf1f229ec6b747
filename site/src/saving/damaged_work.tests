// Saved work that can't be read, as a player meets it.
import test_tabs { BrowserTab, css, open_blank_tab, open_tab, wait }
import ../testing/player {
  best_on_offer, best_score, draw, finish_pattern, lead_used, open_pattern, open_with_saved,
}

with test_tabs

fn finish_fruit_and_birds() -> BrowserTab {
  tab = open_tab("/")
  for id in ["fruit-1", "birds-1"] {
    tab.visit("/?pattern={id}")
    finish_pattern(tab)
    tab.click("Hand it to the glazier")
    wait(1s)
  }

  tab
}

fn saved_text(tab: BrowserTab) -> Text { tab.stored(:local, "portfolio") else "" }

fn warnings(tab: BrowserTab) -> Text {
  tab.texts(css("[data-kind=warning]")).join(" ").replace(" ×", "")
}

test "one damaged number costs just that pattern's lead, and the page names the pattern" {
  set_time_limit(5m)
  tab = finish_fruit_and_birds()
  (start, some(numbers)) = saved_text(tab).cut_text(`"fruit-1":[[`) else panic("no lead is saved")
  damaged = start + `"fruit-1":[[999,` + (numbers.cut(',').1 else "")
  tab.store(:local, "portfolio", damaged, is_heard: false)
  tab.visit("/?pattern=birds-1")
  expect lead_used(tab) == "6,481 mm" and best_score(tab) == ["6,481 mm"]
  expect warnings(tab).contains("couldn't be read: the lead of Fruit 1.")

  tab.click("Fruit")
  expect lead_used(tab) == "0 mm" and best_score(tab) == ["6,251 mm"]
  tab.click("Open my best, 6,251 mm")
  expect lead_used(tab) == "6,251 mm"

  tab.visit("/?pattern=birds-1")
  expect lead_used(tab) == "6,481 mm" and best_score(tab) == ["6,481 mm"] and warnings(tab) == ""
  expect tab.stored(:local, "portfolio.unread") == damaged
}

test "if the saved text can't be read at all, the page opens bare and says so" {
  set_time_limit(5m)
  tab = finish_fruit_and_birds()
  whole = saved_text(tab)
  damaged = whole.first_bytes(whole.size - 5)
  tab.store(:local, "portfolio", damaged, is_heard: false)
  tab.visit("/?pattern=birds-1")
  expect lead_used(tab) == "0 mm" and best_score(tab) == []
  expect warnings(tab).contains("Your saved work couldn't be read")
  tab.click("Open my best, 6,481 mm")
  expect lead_used(tab) == "6,481 mm" and tab.stored(:local, "portfolio.unread") == damaged
}

test "a first visit has no warning" {
  tab = open_tab("/")
  wait(1s)
  expect warnings(tab) == ""
}

// Three patterns, with 100, 200 and 300 mm of lead, and best scores of 101, 202 and 303.
const book = `{"lead":{"birds-1":[[9,9,109,9]],"fruit-1":[[9,9,209,9]],"boats-1":[[9,9,309,9]]},`
  + `"best":{"birds-1":101,"fruit-1":202,"boats-1":303}}`

// Turns to each of them, and reads its lead and its best score.
fn leaf_through(tab: BrowserTab) -> Text {
  ["Birds", "Fruit", "Boats"]
    .map(subject => {
      tab.click(subject)
      ([lead_used(tab)].list() + best_score(tab)).join("/").replace(" mm", "")
    })
    .join(" ")
}

// A change to the text, what's left after it, and what the page has to say was lost.
const damages = [
  ("209,9]", "209,-1]", "100/101 0/202 300/303", "the lead of Fruit 1"),
  ("109,9]", "109]", "0/101 200/202 300/303", "the lead of Birds 1"),
  ("309,", `"x",`, "100/101 200/202 0/303", "the lead of Boats 1"),
  ("[[9,9,209,9]]", "null", "100/101 0/202 300/303", "the lead of Fruit 1"),
  ("202", "20.2", "100/101 200 300/303", "the best score of Fruit 1"),
  ("303", "-303", "100/101 200/202 300", "the best score of Boats 1"),
  (`"fruit-1":[`, `"fruit-100":[`, "100/101 0/202 300/303", "the lead of an unknown pattern"),
  (`"boats-1":303`, `"birds-1":303`, "100/101 200/202 300", "a second best score of Birds 1"),
  (`"best"`, `"bust"`, "100 200 300", "a part that names no pattern"),
  (
    `{"birds-1":101,"fruit-1":202,"boats-1":303}`,
    "7",
    "100 200 300",
    "a part that names no pattern",
  ),
]

type When = before_opening | in_another_tab | unheard

test "whatever is damaged, and whenever, only that is lost, and the page says what it was" {
  set_time_limit(8m)
  (sound, spoiled, left, lost) = each(damages)
  (tab, damaged, when) = (open_blank_tab(), book.replace(sound, spoiled), each(When.all))
  if when == :before_opening { tab.store(:local, "portfolio", damaged) }
  tab.visit("/?pattern=boats-2")
  if when != :before_opening {
    expect warnings(tab) == ""
    tab.store(:local, "portfolio", damaged, is_heard: when == :in_another_tab)
  }

  // The page has to have said it by the time that it saves over the damage.
  message = "Some saved work couldn't be read: {lost}. The rest is as you left it."
  if when != :unheard { expect warnings(tab) == message }
  tab.click("Trace every border")
  expect warnings(tab) == message and tab.stored(:local, "portfolio.unread") == damaged
  tab.visit("/")
  expect leaf_through(tab) == left and warnings(tab) == ""
}

test "a best window that can't be read is named too, and costs nothing else" {
  set_time_limit(2m)
  tab = open_tab("/")
  tab.store(:local, "portfolio", book)
  tab.store_file("best-windows/birds-1/100", `{"lead":[[9,9,109,9]]}`.bytes)
  tab.store_file("best-windows/fruit-1/200", `{"lead":[[999,9,209,9]]}`.bytes)
  tab.reload()
  wait(1s)
  expect warnings(tab).contains("couldn't be read: the best window of Fruit 1.")
  expect tab.is_visible("Open my best, 100 mm") and leaf_through(tab) == "100/101 200/202 300/303"
}

test "damage costs no more when nothing can be saved" {
  set_time_limit(2m)
  damaged = book.replace("209", "999")
  tab = open_with_saved("fruit-1", damaged)
  tab.set_storage_full(true)
  draw(tab, [(0, 40), (30, 0)])
  tab.click("Boats")
  draw(tab, [(0, 540), (80, 600)])
  expect leaf_through(tab) == "100/101 50/202 400/303" and saved_text(tab) == damaged

  tab.set_storage_full(false)
  draw(tab, [(450, 600), (480, 560)])
  tab.visit("/")
  expect leaf_through(tab) == "100/101 50/202 450/303"
  expect tab.stored(:local, "portfolio.unread") == damaged
}

test "two tabs that both found the damage keep each other's new work" {
  set_time_limit(2m)
  damaged = book.replace("209", "999")
  first = open_with_saved("fruit-1", damaged)
  second = open_pattern("boats-1")
  draw(first, [(0, 40), (30, 0)])
  draw(second, [(0, 540), (80, 600)])
  for tab in [first, second] {
    expect warnings(tab).contains("Fruit 1") and leaf_through(tab) == "100/101 50/202 400/303"
  }

  expect first.stored(:local, "portfolio.unread") == damaged
}

test "a page that read the work before it was damaged saves all of it again" {
  set_time_limit(2m)
  damaged = each(book.replace("209", "999"), book.first_bytes(50))
  tab = open_with_saved("boats-2", book)
  tab.store(:local, "portfolio", damaged)
  tab.click("Trace every border")
  expect warnings(tab).contains("couldn't be read")
  tab.visit("/")
  expect leaf_through(tab) == "100/101 200/202 300/303"
}

test "a step that's the first to notice another's save, sound or damaged, stays on the bench" {
  set_time_limit(2m)
  tab = open_pattern("fruit-2")
  tab.store(:local, "portfolio", each(book, book.replace("209", "999")), is_heard: false)
  tab.click("Trace every border")
  wait(1s)
  traced = lead_used(tab)
  expect traced != "0 mm" and not tab.is_disabled("Undo")
  tab.reload()
  expect lead_used(tab) == traced
}

test "two losses are named in one warning" {
  set_time_limit(2m)
  tab = open_with_saved(
    "birds-1",
    `{"lead":{"birds-1":[[9,9,109,9]],"fruit-1":[[999,9,209,9]]},"best":{"birds-1":-1,"fruit-1":202}}`,
  )

  wait(1s)
  expect warnings(tab)
    == "Some saved work couldn't be read: the lead of Fruit 1, the best score of Birds 1. The rest is as you left it."
  expect leaf_through(tab) == "100 0/202 0"
}

test "a best window that can't be read is named until its pattern has another" {
  set_time_limit(3m)
  tab = open_pattern("fruit-1")
  tab.store_file("best-windows/fruit-1/200", `{"lead":[[999,9,209,9]]}`.bytes)
  for _ in 0..2 {
    tab.reload()
    wait(1s)
    expect warnings(tab).contains("the best window of Fruit 1") and best_on_offer(tab) == []
  }

  finish_pattern(tab)
  tab.click("Hand it to the glazier")
  wait(1s)
  tab.reload()
  wait(1s)
  expect warnings(tab) == "" and best_on_offer(tab) == ["Open my best, 6,251 mm"]
}
