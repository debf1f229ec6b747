// Making a window's papers, as a player does it.
import test_tabs { BrowserTab, css, open_tab, wait }
import ../papers/labels { expect_clear_box }
import ../papers/sizes { Stock }
import ../testing/maker { expect_listed_on_sheets, is_on_screen, open_papers, papers_of, totals }
import ../testing/paths { enclosed_area, subpaths }
import ../testing/player { draw, let_the_apprentice_finish }
import ../testing/samples { line }
import ../window/plane { Vec }

with test_tabs

fn rows_of(color: Str, tab: BrowserTab) -> List<Text> {
  tab.texts(css("table[aria-label='{color} pieces'] tbody tr"))
}

fn numbers_to(last: Size) -> List<Text> { List.filled_by(last, i => "{i + 1}") }

test "only a lit window has papers, and they close when the light goes out" {
  set_time_limit(3m)
  (tab, other) = (open_tab("/"), open_tab("/"))
  expect not tab.is_visible("Make this window")
  tab.click("Trace every border")
  tab.click("Hand it to the glazier")
  expect not tab.is_visible("Make this window")
  let_the_apprentice_finish(tab)
  expect not tab.is_visible("Make this window")

  tab.click("Hand it to the glazier")
  saved = tab.stored(:local, "portfolio")
  tab.click("Make this window")
  expect totals(tab) == ["43 in 12 colors", "288,000 mm²", "6,481 mm", "2,160 mm", "17 squares"]
  tab.click("Close")
  expect tab.count(css(".papers")) == 0 and tab.count(css(".lit")) == 1
  tab.click("Make this window")
  tab.press("escape")
  expect tab.count(css(".papers")) == 0 and tab.count(css(".lit")) == 1
  expect tab.stored(:local, "portfolio") == saved

  tab.click("Make this window")
  other.click("Clear")
  expect tab.count(css(".papers")) == 0 and not tab.is_visible("Make this window")
  other.click("Undo")
  tab.click("Hand it to the glazier")
  expect tab.count(css(".papers")) == 0 and tab.is_visible("Make this window")
}

test "the list gives each piece under its color, with each color's total" {
  set_time_limit(2m)
  tab = papers_of("birds-1")
  headings = tab.texts(css(".batch h4"))
  expect headings.map(it => it.cut(' ').0).join(" ")
    == "Sky Lime Gold Emerald Cobalt Ruby Turquoise Amber Teal Umber Violet Plum"
  expect headings[0] == "Sky blue 16 pieces, 128,925 mm²"
    and headings[11] == "Plum 1 piece, 20,213 mm²"

  sky = rows_of("Sky blue", tab)
  expect sky.map(it => it.cut(' ').0).join(" ") == "1 2 3 4 9 10 16 21 24 25 29 31 35 38 39 40"
  expect sky[0] == "1 12,129.5 164 by 111 mm" and sky[7].starts_with("21 4,216.5 ")
  expect rows_of("Emerald", tab).any(it => it.starts_with("22 1,737 "))
  expect rows_of("Lime", tab).any(it => it.starts_with("23 1,741.5 "))
  expect rows_of("Plum", tab) == ["43 20,213 490 by 71 mm"]
  expect tab.count(css(".batch tbody tr")) == 43
}

test "a color is listed whole, even with more pieces than a table's usual page" {
  set_time_limit(2m)
  teeth = line(List.filled_by(57, i => (16 + 8 * i, 600 - 14 * (i % 2))))
  tab = papers_of("fruit-1", more: teeth)
  expect rows_of("Umber", tab).size == 1 + 28
    and rows_of("Umber", tab).last() == "67 112 26 by 24 mm"
}

test "each number is drawn inside its own piece, clear of the black lines" {
  set_time_limit(2m)
  (id, count) = each(("birds-1", 43), ("boats-33", 40))
  tab = papers_of(id)
  wait(1s)
  expect tab.texts(css(".overview text")) == numbers_to(count)
  paper = tab.bounding_box(css(".overview .whole-cartoon"))
  outlines = subpaths(tab.attribute(css(".overview .lines"), "d") else "")
  for i, box in tab.bounding_boxes(css(".overview text")) {
    least = Vec(box.x - paper.x, box.y - paper.y).times(500.0 / paper.width).minus(Vec(10.0, 10.0))
    most = least.plus(Vec(box.width, box.height).times(500.0 / paper.width))
    expect_clear_box(least, most, outlines[i].map(((x, y)) => Vec(x, y).rounded()))
  }
}

test "each piece in the list is drawn once on a sheet of its color, and never flipped" {
  set_time_limit(3m)
  tab = papers_of("birds-1")
  orders = tab.texts(css(".purchase h4"))
  expect orders.size == 12 and orders[0] == "Sky blue 3 small sheets"
  for order in ["Lime 1 small sheet", "Ruby 1 small sheet", "Plum 1 half sheet"] {
    expect orders.has(order)
  }

  expect [("small", 1), ("half", 2), ("large", 4)].sum(it => it.1 * tab.count(css("figure.{it.0}")))
    == 17
  expect_listed_on_sheets(Stock.all, tab)
}

fn all_papers(tab: BrowserTab) -> List<Text> {
  drawn = [".overview .lines", "figure.half[id=picked-sheet] .picked path"]
  tab.click("Piece 43")
  tab.texts(css(".papers")) + drawn.map(it => tab.attribute(css(it), "d") else panic("no {it}"))
}

test "the papers are for the lit lead, and the best window has the same ones when it's opened" {
  set_time_limit(3m)
  tab = papers_of("birds-1")
  first = all_papers(tab)
  tab.click("Close")
  tab.click("Back to the bench")
  draw(tab, [(240, 557), (240, 600)])
  open_papers(tab)
  expect totals(tab)[..3] == ["44 in 12 colors", "288,000 mm²", "6,524 mm"]
  expect rows_of("Plum", tab) == ["43 13,175.5 250 by 71 mm", "44 7,037.5 250 by 53 mm"]
  expect tab.texts(css(".purchase h4")).last() == "Plum 1 small sheet"
  expect tab.texts(css(".purchase:last-child .blank")) == ["43", "44"]

  tab.reload()
  wait(1s)
  tab.click("Open my best, 6,481 mm")
  open_papers(tab)
  expect all_papers(tab) == first
}

test "picking a piece shows it on the cartoon and on its sheet, on a desk or a phone" {
  set_time_limit(3m)
  (width, height, cartoon, sheet) =
    each((1280, 800, ".overview", ".buying"), (360, 740, ".whereabouts", ".whereabouts"))

  tab = papers_of("birds-1")
  tab.resize(width, height)
  expect tab.count(css(".picked")) == 0
    and not tab.overflows_horizontally(css(".papers, .papers section, .data-table"))
  for (number, area) in [(43, 20_213.0), (21, 4216.5)] {
    tab.click("Piece {number}")
    wait(1s)
    (on_cartoon, on_sheet) = (css("{cartoon} path.picked"), css("{sheet} .blank.picked"))
    expect enclosed_area(tab.attribute(on_cartoon, "d") else "") == area
    expect tab.texts(on_sheet) == ["{number}"]
    for target in [on_cartoon, on_sheet, "Piece {number}", "Close"] {
      expect is_on_screen(tab.bounding_box(target), width, height)
    }

    expect not tab.bounding_box(on_sheet).overlaps(tab.bounding_box("Piece {number}"))
  }

  tab.click("Piece 21")
  expect tab.count(css(".picked")) == 0
}

test "the downloaded cartoon has the same lines and numbers, at true size" {
  set_time_limit(2m)
  tab = papers_of("birds-1")
  tab.click("Download the cartoon")
  [file] = tab.downloads() else panic("there should be one file")
  drawing = file.text().replace("'", "\"")
  expect file.name == "birds-1-cartoon.svg" and drawing.starts_with("<svg xmlns=")
  expect drawing.contains(`width="500mm" height="620mm" viewBox="-10 -10 500 620"`)
  expect drawing.contains(`<rect width="480" height="600"`)
  for path in [".lines", ".painted"] {
    expect drawing.contains(" d=\"{tab.attribute(css(".overview {path}"), "d") else "none"}\"")
  }

  expect drawing.split_text("<text").list().size == 1 + 43
  for number in numbers_to(43) {
    place = tab.attribute(css(".overview text", text: number), "transform") else "none"
    expect drawing.contains("<text transform=\"{place}\">{number}</text>")
  }
}

test "the nine pages of the cartoon show only on paper, and the screen's own parts don't" {
  set_time_limit(2m)
  tab = papers_of("birds-1")
  tab.click("Piece 21")
  expect tab.texts(css(".page .heading")) == [] and tab.is_visible("Print")
  tab.set_printing(true)
  expect tab.texts(css(".page .heading b")).size == 9
  expect tab.attribute(css(".page:nth-child(5) .tile"), "viewBox") == "150 190 180 220"
  expect tab.attribute(css(".page:nth-child(5) .lines"), "d")
    == tab.attribute(css(".overview .lines"), "d")
  for hidden in [
    css(".taking-away"), "Close", css(".whole-cartoon"), css(".masthead"), css(".score"),
  ] {
    expect not tab.is_visible(hidden)
  }
}
