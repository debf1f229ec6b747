// Choosing the sizes of sheet to buy, as a maker does it.
import test_tabs { BrowserTab, css, open_blank_tab, open_tab, wait }
import ../papers/sizes { Stock }
import ../testing/maker { expect_listed_on_sheets, is_on_screen, open_papers, papers_of, totals }
import ../testing/player { best_score, finish_pattern, lead_used, open_pattern }

with test_tabs

const small = "Small 305 by 305 mm"
const half = "Half 305 by 610 mm"
const large = "Large 610 by 610 mm"

fn checked_boxes(tab: BrowserTab) -> List<Str> {
  [small, half, large].filter(it => tab.is_checked(it))
}

// How many small, half and large sheets are drawn.
fn sheet_counts(tab: BrowserTab) -> List<Int> {
  Stock.all.map(it => tab.count(css("figure.{it.name}")))
}

fn expect_squares(count: Int, tab: BrowserTab) {
  expect totals(tab)[4] == "{count} squares"
  expect tab.texts(css(".buying > p"))[0].starts_with("{count} squares in all.")
}

fn orders(tab: BrowserTab) -> List<Text> { tab.texts(css(".purchase h4")) }

fn pieces_on(sheet: Str, tab: BrowserTab) -> List<Int> {
  tab.texts(css("{sheet} .blank")).filter_map(it => it.to_int()).sorted()
}

fn mend_and_open_papers(tab: BrowserTab) {
  finish_pattern(tab)
  open_papers(tab)
}

test "all three sizes are checked at first, and one that isn't needed makes no difference" {
  set_time_limit(2m)
  tab = papers_of("birds-1")
  expect checked_boxes(tab) == [small, half, large] and sheet_counts(tab) == [13, 2, 0]
  expect_squares(17, tab)
  first = tab.texts(css(".papers"))
  tab.click(large)
  expect checked_boxes(tab) == [small, half] and tab.texts(css(".papers")) == first
}

test "with no half sheets, the long pieces go on large ones" {
  set_time_limit(3m)
  tab = papers_of("birds-1")
  (first, small_sheets) = (tab.texts(css(".papers")), tab.texts(css("figure.small")))
  tab.click(half)
  expect sheet_counts(tab) == [13, 0, 2] and tab.texts(css("figure.small")) == small_sheets
  expect orders(tab)[10..] == ["Violet 1 large sheet", "Plum 1 large sheet"]
  expect pieces_on(".purchase:nth-of-type(11)", tab) == [41, 42]
  expect pieces_on(".purchase:nth-of-type(12)", tab) == [43]
  expect_squares(21, tab)
  tab.click(half)
  expect tab.texts(css(".papers")) == first
}

test "with no small sheets it takes halves, and then large ones, which can't be unchecked" {
  set_time_limit(3m)
  tab = papers_of("birds-1")
  (list, cartoon) = (tab.texts(css(".cutting")), tab.attribute(css(".overview .lines"), "d"))
  tab.click(small)
  expect sheet_counts(tab) == [0, 13, 0] and orders(tab)[0] == "Sky blue 2 half sheets"
  expect orders(tab)[1..].all(it => it.ends_with(" 1 half sheet"))
  expect pieces_on(".purchase:first-child figure:nth-child(2)", tab) == [4, 21, 24, 29, 35, 38]
  expect_squares(26, tab)
  expect_listed_on_sheets([:half, :large], tab)
  expect not tab.is_disabled(large)

  tab.click(half)
  expect sheet_counts(tab) == [0, 0, 12] and orders(tab).all(it => it.ends_with(" 1 large sheet"))
  expect_squares(48, tab)
  expect checked_boxes(tab) == [large]
    and [small, half, large].filter(it => tab.is_disabled(it)) == [large]
  expect totals(tab)[..3] == ["43 in 12 colors", "288,000 mm²", "6,481 mm"]
  expect tab.texts(css(".cutting")) == list
    and tab.attribute(css(".overview .lines"), "d") == cartoon
}

test "pieces that fit no checked size keep their sheets, and the papers say so" {
  set_time_limit(3m)
  tab = papers_of("birds-1")
  tab.click(half)
  expect tab.count(css(".too-big, figcaption strong")) == 0
  tab.click(large)
  expect tab.texts(css(".too-big"))
    == ["Pieces 41, 43 are too big for the sizes that you chose, so they're on larger sheets."]
  expect checked_boxes(tab) == [small] and sheet_counts(tab) == [13, 2, 0]
  expect tab.texts(css("figure.half strong")) == List.filled(2, "Not a size that you chose")
  expect tab.count(css("figure.small strong")) == 0
  expect_squares(17, tab)
  expect_listed_on_sheets([:small], tab)
  tab.click(half)
  expect tab.count(css(".too-big, figcaption strong")) == 0
}

test "pieces that are too big are named in order, and may share a sheet" {
  set_time_limit(3m)
  tab = open_pattern("fruit-1")
  mend_and_open_papers(tab)
  tab.click(half)
  tab.click(large)
  expect tab.texts(css(".too-big"))
    == ["Pieces 11, 14, 39 are too big for the sizes that you chose, so they're on larger sheets."]
  expect tab.texts(css("figure strong")) == List.filled(2, "Not a size that you chose")
  expect_squares(17, tab)
}

test "a picked piece stays picked, and shows on its new sheet beside the checkboxes" {
  set_time_limit(4m)
  (width, height, place) =
    each((1280, 800, ".buying"), (1920, 600, ".buying"), (360, 740, ".whereabouts"))
  tab = papers_of("birds-1")
  tab.resize(width, height)
  tab.click("Piece 12")
  wait(1s)
  (sheet, blank) = (css("{place} .layout:has(.picked)"), css("{place} .blank.picked"))
  expect tab.attribute(sheet, "viewBox") == "0 0 305 305"

  // The sheets above Ruby's grow, and then shrink.
  for shape in ["0 0 305 610", "0 0 305 305"] {
    tab.click(small)
    wait(1s)
    expect tab.attribute("Piece 12", "aria-pressed") == "true"
      and tab.count(css(".overview .picked")) == 1
    expect tab.attribute(sheet, "aria-label") == "Ruby, with 12"
      and tab.attribute(sheet, "viewBox") == shape
    (shown, boxes) = (tab.bounding_box(blank), tab.bounding_box(css("fieldset")))
    expect is_on_screen(shown, width, height) and is_on_screen(boxes, width, height)
    expect not shown.overlaps(boxes) and (place != ".buying" or shown.y > boxes.y)
  }
}

test "the downloaded cartoon is the same whatever is checked" {
  set_time_limit(2m)
  tab = papers_of("birds-1")
  tab.click("Download the cartoon")
  tab.click("Piece 12")
  tab.click(small)
  tab.click("Download the cartoon")
  [before, after] = tab.downloads() else panic("there should be two files")
  expect after == before
}

test "the browser keeps one choice for all the patterns" {
  set_time_limit(5m)
  tab = papers_of("birds-1")
  tab.click(small)
  tab.reload()
  for (id, halves) in [("boats-33", 10), ("fruit-1", 14)] {
    tab.visit("/?pattern={id}")
    mend_and_open_papers(tab)
    expect checked_boxes(tab) == [half, large] and sheet_counts(tab) == [0, halves, 0]
    expect_squares(2 * halves, tab)
  }

  tab.click(small)
  expect_squares(17, tab)
}

test "the choice is all that the papers save, and the lead and the best window stay" {
  set_time_limit(3m)
  tab = open_tab("/")
  mend_and_open_papers(tab)
  wait(1s)
  (portfolio, best) =
    (tab.stored(:local, "portfolio"), tab.stored_file("best-windows/birds-1/6481"))
  expect tab.stored_keys(:local) == ["portfolio"] and best is not none
  tab.reload()
  open_papers(tab)
  expect checked_boxes(tab) == [small, half, large]
  tab.click(half)
  tab.reload()
  wait(1s)
  expect lead_used(tab) == "6,481 mm" and best_score(tab) == ["6,481 mm"]
  expect tab.is_visible("Open my best, 6,481 mm")
  expect tab.stored_keys(:local).sorted() == ["portfolio", "sheet-sizes"]
  expect tab.stored(:local, "portfolio") == portfolio
  expect tab.stored_file("best-windows/birds-1/6481") == best
}

test "two tabs share the choice, and can't uncheck the last size between them" {
  set_time_limit(3m)
  (tab, other) = (papers_of("birds-1"), open_tab("/"))
  open_papers(other)
  other.click(small)
  expect checked_boxes(tab) == [half, large]
  expect_squares(26, tab)

  // Another tab unchecks Half, and this one hasn't heard when it unchecks Large.
  tab.store(:local, "sheet-sizes", `{"small":false,"half":false,"large":true}`, is_heard: false)
  tab.click(large)
  expect checked_boxes(tab) == [large]
  expect_squares(48, tab)
}

test "a saved choice that's damaged, or has no size, counts as all three" {
  set_time_limit(3m)
  tab = papers_of("birds-1")
  tab.store(:local, "sheet-sizes", each("[", `{"small":false,"half":false,"large":false}`))
  tab.reload()
  open_papers(tab)
  expect checked_boxes(tab) == [small, half, large]
  tab.click(half)
  expect_squares(21, tab)
}

test "the checkboxes work by keyboard and by finger, and fit a phone" {
  set_time_limit(3m)
  tab = open_blank_tab()
  tab.add_touch_screen()
  tab.resize(360, 740)
  tab.visit("/")
  mend_and_open_papers(tab)
  tab.focus("Piece 43")
  tab.press("tab")
  tab.press("space")
  expect checked_boxes(tab) == [half, large] and tab.is_focused(small)
  tab.tap(css("fieldset label", text: half))
  tab.tap(css("fieldset label", text: large))
  expect checked_boxes(tab) == [large]
  expect_squares(48, tab)

  labels = tab.bounding_boxes(css("fieldset label"))
  expect labels.size == 3 and labels.all(it => is_on_screen(it, 360, 740) and it.height >= 44.0)
  expect not tab.overflows_horizontally(css(".papers, .papers section"))
}
