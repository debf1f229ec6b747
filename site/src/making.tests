// Making a window's papers, as a player does it.
import test_tabs { BrowserTab, css, open_tab, wait }
import ./designs/catalog { Pattern }
import ./papers/labels { expect_clear_box }
import ./papers/windows { mended }
import ./player { corners, draw, let_the_apprentice_finish, open_papers, open_with_lead }
import ./window/plane { Vec }

with test_tabs

// The papers of the apprentice's window.
fn papers_of(id: Str) -> BrowserTab {
  strips = mended(Pattern.from_id(id) else panic("there's no such pattern")).strips
  tab = open_with_lead(
    id,
    strips.map(it => "[{it.from.x},{it.from.y},{it.to.x},{it.to.y}]").join(","),
  )
  open_papers(tab)
  tab
}

fn totals(tab: BrowserTab) -> List<Text> { tab.texts(css(".totals dd")) }

fn rows_of(color: Str, tab: BrowserTab) -> List<Text> {
  tab.texts(css("table[aria-label='{color} pieces'] tbody tr"))
}

fn numbers_to(last: Size) -> List<Text> { List.filled_by(last, i => "{i + 1}") }

test "only a lit window has papers, and they close when the light goes out" {
  set_time_limit(3m)
  (tab, other) = (open_tab("/"), open_tab("/"))
  expect not tab.is_visible("Make this window")
  tab.click("Trace every border")
  tab.click("Hand it to the glazier")
  expect not tab.is_visible("Make this window")
  let_the_apprentice_finish(tab)
  expect not tab.is_visible("Make this window")

  tab.click("Hand it to the glazier")
  saved = tab.stored(:local, "portfolio")
  tab.click("Make this window")
  expect totals(tab)[..4] == ["43 in 12 colors", "288,000 mm²", "6,481 mm", "2,160 mm"]
  tab.click("Close")
  expect tab.count(css(".papers")) == 0 and tab.count(css(".lit")) == 1
  tab.click("Make this window")
  tab.press("escape")
  expect tab.count(css(".papers")) == 0 and tab.count(css(".lit")) == 1
  expect tab.stored(:local, "portfolio") == saved

  tab.click("Make this window")
  other.click("Clear")
  expect tab.count(css(".papers")) == 0 and not tab.is_visible("Make this window")
  other.click("Undo")
  tab.click("Hand it to the glazier")
  expect tab.count(css(".papers")) == 0 and tab.is_visible("Make this window")
}

test "the list gives each piece under its color, with each color's total" {
  set_time_limit(2m)
  tab = papers_of("birds-1")
  headings = tab.texts(css(".batch h4"))
  expect headings.map(it => it.cut(' ').0).join(" ")
    == "Sky Lime Gold Emerald Cobalt Ruby Turquoise Amber Teal Umber Violet Plum"
  expect headings[0] == "Sky blue 16 pieces, 128,925 mm²"
    and headings[11] == "Plum 1 piece, 20,213 mm²"

  sky = rows_of("Sky blue", tab)
  expect sky.map(it => it.cut(' ').0).join(" ") == "1 2 3 4 9 10 16 21 24 25 29 31 35 38 39 40"
  expect sky[0] == "1 12,129.5 164 by 111 mm" and sky[7].starts_with("21 4,216.5 ")
  expect rows_of("Emerald", tab).any(it => it.starts_with("22 1,737 "))
  expect rows_of("Lime", tab).any(it => it.starts_with("23 1,741.5 "))
  expect rows_of("Plum", tab) == ["43 20,213 490 by 71 mm"]
  expect tab.count(css(".batch tbody tr")) == 43
}

test "each number is drawn inside its own piece, clear of the black lines" {
  set_time_limit(2m)
  (id, count) = each(("birds-1", 43), ("boats-33", 40))
  tab = papers_of(id)
  wait(1s)
  expect tab.texts(css(".overview text")) == numbers_to(count)
  paper = tab.bounding_box(css(".overview .whole-cartoon"))
  outlines =
    (tab.attribute(css(".overview .lines"), "d") else "").split('M').list()[1..].map(corners)
  for i, box in tab.bounding_boxes(css(".overview text")) {
    least = Vec(box.x - paper.x, box.y - paper.y).times(500.0 / paper.width).minus(Vec(10.0, 10.0))
    most = least.plus(Vec(box.width, box.height).times(500.0 / paper.width))
    expect_clear_box(least, most, outlines[i].map(((x, y)) => Vec(x, y).rounded()))
  }
}
