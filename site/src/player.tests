// The things that a player does, for page tests. Places are in the window's millimeters.
import test_tabs { BrowserTab, css }

pub fn point(tab: BrowserTab, place: (Int, Int)) {
  tab.point_at(css(".sheet"), F64(place.0), F64(place.1))
}

// With a single place, this is a click.
pub fn drag(tab: BrowserTab, places: [(Int, Int)]) {
  point(tab, places[0])
  tab.pointer_down()
  for place in places[1..] { point(tab, place) }
  tab.pointer_up()
}

// Draws straight lines from each place to the next.
pub fn draw(tab: BrowserTab, places: [(Int, Int)]) {
  tab.click("Draw")
  for i in 1..places.size { drag(tab, places[i - 1..i + 1]) }
}

pub fn lead_used(tab: BrowserTab) -> Text { tab.texts(css(".used dd")).join("") }

pub fn let_the_apprentice_finish(tab: BrowserTab) {
  for _ in 0..60 {
    if tab.is_disabled("Have the apprentice mend one") { return }
    tab.click("Have the apprentice mend one")
  }

  panic("the apprentice never finished")
}
