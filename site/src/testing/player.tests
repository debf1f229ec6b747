// What a player does and sees at the bench, for page tests. Places are in the window's millimeters.
import test_tabs { BrowserTab, css, open_blank_tab, open_tab }
import ../window/leading { Leading }
import ../window/plane { Vec }
import ../window/strip { Strip, strips_through }
import ./paths { subpaths }

// How far the pointer reaches depends on the size of the screen, so this sets that.
pub fn open_pattern(id: Str) -> BrowserTab {
  tab = open_tab("/?pattern={id}")
  tab.resize(1280, 860)
  tab
}

// Opens a pattern with this text saved as its portfolio.
pub fn open_with_saved(id: Str, portfolio: Str) -> BrowserTab {
  tab = open_blank_tab()
  tab.resize(1280, 860)
  tab.store(:local, "portfolio", portfolio)
  tab.visit("/?pattern={id}")
  tab
}

// Opens a pattern with just this lead, which is written as it's saved.
pub fn open_with_lead(id: Str, lead: Str) -> BrowserTab {
  open_with_saved(id, `{"lead":{"` + id + `":` + lead + "}}")
}

// Lead as it's saved, such as "[[0,40,30,0]]". The page's own code isn't used for this, so that the
// tests notice if the form changes.
pub fn as_saved(leading: Leading) -> Text {
  "[" + leading.strips.map(it => "[{it.from.x},{it.from.y},{it.to.x},{it.to.y}]").join(",") + "]"
}

pub fn point(tab: BrowserTab, place: (Int, Int)) {
  tab.point_at(css(".sheet"), F64(place.0), F64(place.1))
}

// With a single place, this is a click.
pub fn drag(tab: BrowserTab, places: [(Int, Int)]) {
  point(tab, places[0])
  tab.pointer_down()
  for place in places[1..] { point(tab, place) }
  tab.pointer_up()
}

// Draws straight lines from each place to the next.
pub fn draw(tab: BrowserTab, places: [(Int, Int)]) {
  tab.click("Draw")
  for i in 1..places.size { drag(tab, places[i - 1..i + 1]) }
}

pub fn let_the_apprentice_finish(tab: BrowserTab, within: Int = 60) {
  for _ in 0..within {
    if tab.is_disabled("Have the apprentice mend one") { return }
    tab.click("Have the apprentice mend one")
  }

  panic("the apprentice never finished")
}

pub fn finish_pattern(tab: BrowserTab) {
  tab.click("Trace every border")
  let_the_apprentice_finish(tab)
}

pub fn lead_used(tab: BrowserTab) -> Text { tab.texts(css(".used dd")).join("") }

// This is empty if the pattern has no score yet.
pub fn best_score(tab: BrowserTab) -> List<Text> { tab.texts(css(".best dd")) }

// The label of "Open my best", if that's offered.
pub fn best_on_offer(tab: BrowserTab) -> List<Text> { tab.texts(css(".open-best")) }

pub fn lead_path(tab: BrowserTab) -> Text {
  tab.attribute(css(".leadwork .lead"), "d") else panic("the window isn't drawn")
}

pub fn strips_on_show(tab: BrowserTab) -> List<Strip> {
  subpaths(lead_path(tab))
    .flat_map(ends => strips_through(ends.map(((x, y)) => Vec(x, y).rounded())))
}
