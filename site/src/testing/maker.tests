// What a maker does and sees with a lit window's papers, for page tests.
import test_tabs { BoundingBox, BrowserTab, css }
import ../leadwork/pegging { laid_whole }
import ../papers/cutter { Box, expect_good_sheet }
import ../papers/sizes { Stock }
import ../window/strip { Strip }
import ./book { mended, pattern_named }
import ./paths { corners, enclosed_area }
import ./player { as_saved, open_with_lead }

pub fn open_papers(tab: BrowserTab) {
  tab.click("Hand it to the glazier")
  tab.click("Make this window")
}

// The papers of the apprentice's window, with any more lead.
pub fn papers_of(id: Str, more: List<Strip> = []) -> BrowserTab {
  leading = laid_whole(more, mended(pattern_named(id)))
  tab = open_with_lead(id, as_saved(leading))
  open_papers(tab)
  tab
}

pub fn totals(tab: BrowserTab) -> List<Text> { tab.texts(css(".totals dd")) }

pub fn is_on_screen(box: BoundingBox, width: Int, height: Int) -> Bool {
  0.0 <= box.x <= F64(width) - box.width and 0.0 <= box.y <= F64(height) - box.height
}

pub fn expect_listed_on_sheets(wanted: [Stock], tab: BrowserTab) {
  for i in 1..=tab.count(css(".batch")) {
    sheets = ".purchase:nth-of-type({i}) figure"
    drawn = List.filled_by(tab.count(css(sheets)), j => "{sheets}:nth-child({j + 1})")
    listed = tab.texts(css(".batch:nth-of-type({i}) tbody tr")).map(it => read_row(it))
    expect drawn.flat_map(it => read_sheet(it, wanted, tab)).sorted_by(it => it.0.to_int() else 0)
      == listed
  }
}

// Reads the blanks of one drawn sheet as the list would give them, and checks that it can be cut.
fn read_sheet(sheet: Str, wanted: [Stock], tab: BrowserTab) -> List<(Text, F64, List<Int>)> {
  var boxes = List<Box>(), read = List<(Text, F64, List<Int>)>()
  for i, number in tab.texts(css("{sheet} .blank")) {
    blank = "{sheet} .blank:nth-of-type({i + 1})"
    [left, top, width, height] = ["x", "y", "width", "height"].map(
      name => measure("{blank} rect", name, tab)
    ) else panic("there are four")
    boxes.push(Box { left, top, right: left + width, bottom: top + height })

    // An outline that was flipped would have a negative area.
    outline = tab.attribute(css("{blank} path"), "d") else ""
    (xs, ys) = (corners(outline).map(it => it.0), corners(outline).map(it => it.1))
    expect [xs.min(), ys.min(), xs.max(), ys.max()]
      == [left + 5, top + 5, left + width - 5, top + height - 5].map(it => some(F64(it)))
    read.push((number, enclosed_area(outline), [width, height].sorted()))
  }

  stock = "{sheet} .stock"
  expect_good_sheet(measure(stock, "width", tab), measure(stock, "height", tab), boxes, wanted)
  read
}

fn read_row(row: Str) -> (Text, F64, List<Int>) {
  words = row.replace(",", "").words().list().map(it => "{it}")
  (words[0], words[1].to_float() else 0.0, words[2..].filter_map(it => it.to_int()).sorted())
}

fn measure(selector: Str, name: Str, tab: BrowserTab) -> Int {
  tab.attribute(css(selector), name)?.to_int() else panic("{selector} has no {name}")
}
