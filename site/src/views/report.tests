import test_tabs { BrowserTab, css, open_tab }
import ../testing/paths { corners, enclosed_area }
import ../testing/player { drag, draw, lead_used, open_pattern, open_with_lead, point }
import ../window/glass { Glass }

with test_tabs

test "the limits are on show before any lead is laid" {
  expect open_tab("/").texts(css(".limit")) == [
    "Other colors may take up 400 mm², and no more than 10% of the pane.",
    "At most 25 mm deep, below a ruler laid across. A hole or a slit can't be cut at all.",
    "At least 15 mm across, wherever each end has 60 mm of edge or more.",
    "Lead from one side of the frame to another has to wander more than 5 mm off straight. So does lead between two joints within 20 mm of opposite sides.",
    "Each pane needs room for a circle 8 mm across.",
  ]
}

// These shapes are drawn in the open sky, to the right of the sun.
test "a notch is listed, and marked with its ruler and its depth" {
  tab = open_tab("/")
  draw(tab, [(360, 120), (410, 160), (460, 120), (460, 240), (360, 240), (360, 120)])
  expect tab.texts(css(".rule-notch .finding")).sorted()
    == ["Sky blue: a hole, which needs two ties", "Sky blue: a notch 40 mm deep"]
  expect tab.texts(css(".tally")) == ["1 to mend", "2 to mend", "kept", "kept", "kept"]
  expect tab.texts(css(".tag")).sorted() == ["40 mm", "hole", "mixed"]
  expect tab.attribute(css(".ruler"), "d") == "M360 120L460 120"
  expect tab.attribute(css(".depth"), "d") == "M410 120L410 160"

  tab.click("Sky blue: a notch 40 mm deep")
  expect tab.texts(css(".tag:not(.faded)")) == ["40 mm"] and tab.count(css(".culprit")) == 1

  draw(tab, [(410, 160), (410, 240)])
  expect tab.texts(css(".tag:not(.faded)")).sorted() == ["hole", "mixed"]
  expect tab.count(css(".pane")) == 2
}

test "a neck is marked where it's thinnest" {
  tab = open_tab("/")
  draw(tab, [(360, 120), (410, 143), (460, 120), (460, 156), (360, 156), (360, 120)])
  expect tab.texts(css(".rule-neck .finding")) == ["Sky blue: a neck 13 mm across"]
  expect tab.attribute(css(".rule-neck .chalk"), "d")
    is some("M410 143L410 156" | "M410 156L410 143")
}

test "a loose end is a slit, and carried on to the frame it's a seam" {
  tab = open_tab("/")
  draw(tab, [(0, 30), (20, 15)])
  expect tab.texts(css(".rule-notch .finding")) == ["Sky blue: a slit, where lead divides nothing"]
  draw(tab, [(20, 15), (40, 0)])
  expect tab.texts(css(".rule-seam .finding")) == ["Straight from left to top"]
  expect tab.attribute(css(".rule-seam .chalk"), "d") == "M0 30L20 15L40 0"
}

// In this pattern the table's edge is at y = 547, with a joint every 32 mm.
test "a traced seam is cured by a kink, which is judged as it's bent" {
  tab = open_pattern("fruit-1")
  drag(tab, [(100, 550)])
  expect lead_used(tab) == "480 mm"
  expect tab.texts(css(".rule-seam .finding")) == ["Straight from left to right"]
  expect tab.attribute(css(".pane"), "fill") == "url(#glass-{Int(Glass.umber)})"

  tab.click("Bend")
  point(tab, (224, 547))
  tab.pointer_down()
  point(tab, (224, 533))
  expect tab.is_visible("Umber: 448 mm² stray, 400 allowed") and tab.count(css(".strays")) == 2
  expect tab.has_text(css(".remark"), "I can cut 0 of 2 panes.") and lead_used(tab) == "486 mm"
  point(tab, (224, 538))
  tab.pointer_up()
  expect tab.texts(css(".tally")) == ["1 to mend", "kept", "kept", "kept", "kept"]
  expect tab.has_text(css(".remark"), "I can cut 1 of 2 panes.")
  expect lead_used(tab) == "482 mm"
}

test "the hatching covers just the stray color" {
  tab = open_pattern("fruit-1")
  draw(tab, [(0, 527), (60, 527), (60, 600)])
  tab.click("Umber: 1,200 mm² stray, 400 allowed")
  hatched = enclosed_area(tab.attribute(css(".culprit ~ .strays"), "d") else "")

  // The hatching's corners are drawn to a tenth of a millimeter.
  expect hatched.is_near(1200.0, 0.5)
  expect enclosed_area(tab.attribute(css(".culprit"), "d") else "") == 60.0 * 73.0
}

fn length(a: (F64, F64), b: (F64, F64)) -> F64 { (a.0 - b.0).hypot(a.1 - b.1) }

fn corners_of(tab: BrowserTab, selector: Str) -> List<(F64, F64)> {
  corners(tab.attribute(css(selector), "d") else panic("nothing is drawn"))
}

// Marks are drawn to a tenth of a millimeter.
fn is_on_ring(place: (F64, F64), ring: [(F64, F64)]) -> Bool {
  List.filled_by(ring.size, i => (ring[i], ring[(i + 1) % ring.size])).any(((a, b)) => {
    aside = ((b.0 - a.0) * (place.1 - a.1) - (b.1 - a.1) * (place.0 - a.0)) / length(a, b)
    aside.abs() < 0.1 and max(length(place, a), length(place, b)) < length(a, b) + 0.1
  })
}

test "on a traced pattern, each notch and neck is drawn on its own pane, as long as it's said to be" {
  set_time_limit(2m)
  tab = open_pattern(each("birds-75", "fruit-40", "boats-94"))
  tab.click("Trace every border")
  for rule in ["notch", "neck"] {
    descriptions = tab.texts(css(".rule-{rule} .finding"))
    expect descriptions.any(it => it.contains("a {rule}"))
    for i, description in descriptions {
      if description.contains("a hole") { continue }
      tab.click(css(".rule-{rule} li:nth-child({i + 1}) .finding"))
      [from, to] = corners_of(tab, ".culprit ~ .depth, .culprit ~ .chalk") else panic("not a line")
      rim = corners((tab.attribute(css(".culprit"), "d") else "").cut('Z').0)
      expect is_on_ring(to, rim)
      expect is_on_ring(
        from,
        if rule == "neck" { rim } else { corners_of(tab, ".culprit ~ .ruler") },
      )

      [tag] = tab.texts(css(".tag:not(.faded)")) else panic("not one tag")
      expect description.contains("a {rule} {tag} ")
      expect tag.replace(" mm", "").to_float() is some(said)
        and said.is_near(length(from, to), 0.65)
    }
  }
}

test "a seam with a hook at each end is listed once, and marked between its hooks" {
  (lead, words, mark) = each(
    ("[[0,470,20,455],[20,455,460,455],[460,455,480,440]]", "left to right", "M20 455L460 455"),
    ("[[225,0,240,20],[240,20,240,580],[240,580,255,600]]", "top to bottom", "M240 20L240 580"),
  )

  tab = open_with_lead("birds-1", lead)
  expect tab.texts(css(".rule-seam .finding")) == ["Straight from {words}"]
  expect tab.attribute(css(".rule-seam .chalk"), "d") == mark
  tab.click("Hand it to the glazier")
  expect tab.has_text(css(".remark"), "It folded like a book.") and tab.count(css(".flap")) == 1
}

test "a tiny pane is listed with its room, outlined, tagged, and cracked on top of the lead" {
  (lead, room) = each(
    ("[[0,100,57,100],[57,100,57,102],[57,102,0,102]]", 2),
    ("[[0,100,40,100],[40,100,40,107],[40,107,0,107]]", 7),
    ("[[0,100,30,100],[30,100,30,120],[30,120,26,120],[26,120,26,104],[26,104,0,104]]", 5),
    ("[[0,12,12,0]]", 7),
  )

  tab = open_with_lead("birds-1", lead)
  expect tab.texts(css(".rule-room .finding")) == ["Sky blue: room for only {room} mm"]
  expect tab.texts(css(".tag.rule-room")) == ["{room} mm"] and tab.count(css(".pane")) == 0
  tab.click(css(".rule-room .finding"))
  expect tab.attribute(css(".rule-room .chalk"), "d") == tab.attribute(css(".culprit"), "d")
  tab.click("Hand it to the glazier")
  expect tab.has_text(css(".remark"), "1 pane cracked under my cutter.")
  expect tab.count(css(".leadwork ~ .crack")) > 0
}

test "a pane with room for 8 mm turns to glass" {
  lead = each("[[0,100,40,100],[40,100,40,108],[40,108,0,108]]", "[[0,13,13,0]]")
  tab = open_with_lead("birds-1", lead)
  expect tab.count(css(".rule-room .finding")) == 0 and tab.count(css(".pane")) == 1
}

test "a fork at the frame makes one seam, and a tiny pane" {
  tab = open_with_lead("birds-1", "[[0,455,477,455],[477,455,480,449],[477,455,480,461]]")
  expect tab.texts(css(".rule-seam .finding")) == ["Straight from left to right"]
  expect tab.texts(css(".tag.rule-room")) == ["3 mm"]
}
