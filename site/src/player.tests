// The things that a player does, for page tests. Places are in the window's millimeters.
import test_tabs { BrowserTab, css, open_blank_tab }

// Opens a pattern with just these strips, each written as "[x, y, x, y]".
pub fn open_with_lead(id: Str, strips: Str) -> BrowserTab {
  tab = open_blank_tab()
  tab.store(:local, "portfolio", `{"lead": {"` + id + `": [` + strips + "]}}")
  tab.visit("/?pattern={id}")
  tab
}

pub fn point(tab: BrowserTab, place: (Int, Int)) {
  tab.point_at(css(".sheet"), F64(place.0), F64(place.1))
}

// With a single place, this is a click.
pub fn drag(tab: BrowserTab, places: [(Int, Int)]) {
  point(tab, places[0])
  tab.pointer_down()
  for place in places[1..] { point(tab, place) }
  tab.pointer_up()
}

// Draws straight lines from each place to the next.
pub fn draw(tab: BrowserTab, places: [(Int, Int)]) {
  tab.click("Draw")
  for i in 1..places.size { drag(tab, places[i - 1..i + 1]) }
}

pub fn lead_used(tab: BrowserTab) -> Text { tab.texts(css(".used dd")).join("") }

pub fn let_the_apprentice_finish(tab: BrowserTab) {
  for _ in 0..60 {
    if tab.is_disabled("Have the apprentice mend one") { return }
    tab.click("Have the apprentice mend one")
  }

  panic("the apprentice never finished")
}

pub fn open_papers(tab: BrowserTab) {
  tab.click("Hand it to the glazier")
  tab.click("Make this window")
}

// The corners in a path such as "M0 0L10 0Z".
pub fn corners(path: Str) -> List<(F64, F64)> {
  path.replace("M", "").replace("Z", "").split('L').list().filter_map(corner => {
    (x, some(y)) = corner.cut(' ') else return none
    (try x.to_float(), try y.to_float())
  })
}

// The area that a path encloses, in all its parts. A part that runs counterclockwise is a hole.
pub fn enclosed_area(path: Str) -> F64 {
  var area = 0.0
  for ring in path.split('M').list().map(corners) {
    for i, (x, y) in ring {
      (next_x, next_y) = ring[(i + 1) % ring.size]
      area += (x * next_y - next_x * y) / 2.0
    }
  }

  area
}
