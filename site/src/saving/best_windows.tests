// Keeping the best window, as a player does it.
import test_tabs { BrowserTab, becomes_true, css, open_blank_tab, open_tab, wait }
import ../designs/catalog { Pattern }
import ../leadwork/pegging { laid_whole }
import ../testing/book { par_window, whole_book }
import ../testing/player {
  as_saved, best_on_offer, best_score, draw, lead_path, lead_used, let_the_apprentice_finish,
  open_pattern,
}
import ../testing/samples { line }
import ../window/grid { Across, Down }
import ../window/leading { Leading }

with test_tabs

const fruit = Pattern { subject: :fruit, number: 1 }

// The apprentice's window, with one more pane on the bottom of the frame if there's a `peak` for
// it.
fn sound_window(peak: (Across, Down)? = none) -> Leading {
  leading = par_window(fruit)
  (x, y) = peak else return leading
  laid_whole(line([(x - 24, 600), (x, y), (x + 24, 600)]), leading)
}

// The page takes this as another tab's work, and puts it on the bench. It has a best of 6,000 mm.
fn put_on_bench(tab: BrowserTab, leading: Leading) {
  lead = `"lead":{"fruit-1":` + as_saved(leading) + "}"
  tab.store(:local, "portfolio", "\{{lead}," + `"best":{"fruit-1":6000}}`)
}

fn hand_in(tab: BrowserTab, leading: Leading) {
  put_on_bench(tab, leading)
  tab.click("Hand it to the glazier")
  wait(1s)
}

// The page takes this as another tab's best window.
fn keep_from_elsewhere(tab: BrowserTab, id: Str, leading: Leading) {
  text = `{"lead":` + as_saved(leading) + "}"
  tab.store_file("best-windows/{id}/{leading.millimeters()}", text.bytes)
}

fn offer_of(leading: Leading) -> Text { "Open my best, {leading.millimeters().with_commas()} mm" }

fn shows(tab: BrowserTab, leading: Leading) -> Bool {
  path = leading.strips.map(it => "M{it.from.x} {it.from.y}L{it.to.x} {it.to.y}").join("")
  lead_path(tab) == path
}

test "the cheapest sound window is kept, and comes back as one step" {
  set_time_limit(5m)
  tab = open_pattern("fruit-1")
  expect best_on_offer(tab) == []
  tab.click("Trace every border")
  tab.click("Hand it to the glazier")
  expect best_on_offer(tab) == []

  (cheap, dear) = (sound_window(), sound_window(peak: (384, 582)))
  for window in [cheap, dear] {
    hand_in(tab, window)
    expect tab.count(css(".lit")) == 1 and best_on_offer(tab) == [offer_of(cheap)]
  }

  tab.click("Clear")
  tab.click("Next pattern")
  expect best_on_offer(tab) == []
  tab.click("Previous pattern")
  tab.reload()
  tab.click(offer_of(cheap))
  expect shows(tab, cheap) and tab.count(css(".lit")) == 0
  tab.click("Undo")
  expect lead_used(tab) == "0 mm"
    and tab.is_disabled("Undo")
    and best_on_offer(tab) == [offer_of(cheap)]
}

test "a window that's no dearer replaces it, in every tab, and one that fails never does" {
  set_time_limit(5m)
  (tab, other) = (open_pattern("fruit-1"), open_pattern("fruit-1"))
  (first, tie) = (sound_window(peak: (384, 582)), sound_window(peak: (96, 582)))
  expect first.millimeters() == tie.millimeters()
  for (window, best) in [
    (first, first),
    (tie, tie),
    (fruit.design().borders, tie),
    (sound_window(), sound_window()),
  ] {
    hand_in(tab, window)
    other.click("Clear")
    other.click(offer_of(best))
    expect shows(other, best)
  }
}

test "if two tabs keep a window at the same moment, the cheaper stands, whichever is saved last" {
  set_time_limit(5m)
  (tab, cheap) = (open_pattern("fruit-1"), sound_window())
  hand_in(tab, cheap)
  keep_from_elsewhere(tab, "fruit-1", sound_window(peak: (384, 582)))
  wait(1s)
  tab.reload()
  expect best_on_offer(tab) == [offer_of(cheap)]
  expect tab.stored_file("best-windows/fruit-1/{cheap.millimeters()}") is not none
}

test "a best score from before windows were kept stands, and doesn't stop a dearer window" {
  set_time_limit(5m)
  (tab, window) = (open_blank_tab(), sound_window(peak: (384, 582)))
  put_on_bench(tab, window)
  tab.visit("/?pattern=fruit-1")
  expect shows(tab, window) and window.millimeters() > 6000
  expect best_score(tab) == ["6,000 mm"] and best_on_offer(tab) == []
  tab.click("Hand it to the glazier")
  expect best_score(tab) == ["6,000 mm"] and best_on_offer(tab) == [offer_of(window)]
}

// The apprentice's Birds 19, as it was saved when that picture had only one tail feather.
const one_feathered_jay: [u8] = embed "one_feathered_jay.json"

test "a best window that's no longer sound gives way to a dearer one, and its score stands" {
  set_time_limit(5m)
  (tab, lead) = (open_tab("/"), one_feathered_jay.utf8_lossy())
  tab.store(:local, "portfolio", `{"lead":{"birds-19":` + lead + `},"best":{"birds-19":6201}}`)
  tab.store_file("best-windows/birds-19/6201", (`{"lead":` + lead + "}").bytes)
  tab.visit("/?pattern=birds-19")
  tab.click("Hand it to the glazier")
  expect lead_used(tab) == "6,201 mm" and tab.has_text(css(".remark"), "of mixed colors")
  expect best_on_offer(tab) == ["Open my best, 6,201 mm"]

  let_the_apprentice_finish(tab)
  mended = lead_used(tab)
  expect mended > "6,201 mm"
  for _ in 0..2 {
    tab.click("Hand it to the glazier")
    wait(1s)
    expect tab.count(css(".lit")) == 1 and best_score(tab) == ["6,201 mm"]
    tab.click("Clear")
    tab.click("Open my best, {mended}")
    expect lead_used(tab) == mended

    // One more pane makes it dearer still.
    draw(tab, [(360, 600), (384, 582), (408, 600)])
    expect lead_used(tab) > mended
  }
}

test "there's room for both windows of every pattern" {
  set_time_limit(8m)
  (tab, window) = (open_tab("/"), sound_window())
  ids = whole_book().map(Pattern.id)
  lead = as_saved(window)
  tab.store(:local, "portfolio", `{"lead":{` + ids.map(id => "\"{id}\":{lead}").join(",") + "}}")
  for id in ids.filter(it => it != "fruit-1") { keep_from_elsewhere(tab, id, window) }

  tab.visit("/?pattern=fruit-1")
  tab.click("Hand it to the glazier")
  tab.click("Clear")
  wait(1s)
  for address in ["/?pattern=fruit-1", "/?pattern=boats-99"] {
    tab.visit(address)
    expect becomes_true(10s, () => best_on_offer(tab) == [offer_of(window)])
    expect shows(tab, window) == (address != "/?pattern=fruit-1")
  }
}
