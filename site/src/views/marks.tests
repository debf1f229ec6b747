import test_tabs { css }
import ../testing/paths { enclosed_area, subpaths }
import ../testing/player { drag, draw, lead_path, lead_used, open_pattern }

with test_tabs

test "no tag or other dot hides a dot, and no tag hides another, on a desk or a phone" {
  set_time_limit(3m)
  tab = open_pattern(each("fruit-4", "boats-2"))
  tab.click("Trace every border")
  for width in [1280, 360] {
    tab.resize(width, 860)
    (dots, tags) = (tab.bounding_boxes(css(".mark circle")), tab.bounding_boxes(css(".tag rect")))
    middles = dots.map(dot => (dot.x + dot.width / 2.0, dot.y + dot.height / 2.0))
    for i, (x, y) in middles {
      expect not tags.any(it => it.x < x < it.x + it.width and it.y < y < it.y + it.height)

      // A dot may have a smaller one on top of it, if at least two thirds of it still shows.
      for j in i + 1..dots.size {
        is_on_top = (middles[j].0 - x).hypot(middles[j].1 - y) < dots[j].width / 2.0
        is_same_kind = dots[j].width.is_near(dots[i].width, 0.01)
        expect is_same_kind
          or not is_on_top
          or 3.0 * dots[j].width.pow(2.0) <= dots[i].width.pow(2.0)
      }
    }

    // A tag's ends are round, so their boxes may overlap at a corner.
    for i, a in tags {
      for b in tags[i + 1..] {
        across = max((a.x - b.x).abs() - (a.width - a.height), 0.0)
        expect across.hypot(a.y - b.y) >= a.height
      }
    }
  }
}

test "stray color that lead covers has ticks from end to end, on top of the lead and its seam" {
  set_time_limit(2m)
  tab = open_pattern("fruit-1")
  draw(tab, [(0, 544), (480, 544)])
  tab.click("Umber: 1,440 mm² stray, 400 allowed")
  expect enclosed_area(tab.attribute(css(".culprit ~ .strays"), "d") else "").is_near(1440.0, 5.0)
  path = tab.attribute(css(".rule-seam ~ .rule-color:not(.faded) .ticks"), "d") else ""
  ticks = subpaths(path)

  // There's one for every 7 mm of the lead, and one on the frame at each end.
  expect ticks.size == 69 + 2 and ticks.count(ends => ends.map(it => it.1) == [543.5, 545.7]) == 69
}

// test/stray_marks.mjs looks at this pane on the screen.
test "a pane whose stray color is all under one strip of lead is mixed" {
  set_time_limit(2m)
  tab = open_pattern("boats-1")
  draw(tab, [(167, 0), (104, 77), (136, 87), (207, 0)])
  tab.click("Bend")
  drag(tab, [(167, 0), (187, 0)])
  drag(tab, [(97, 76), (124, 77)])
  expect lead_used(tab) == "227 mm" and tab.is_visible("Sky blue: 207 mm² stray, 164 allowed")
  expect lead_path(tab).contains("M124 77L187 0")
}

test "picking a flaw outlines its pane and fades the other tags, until it's picked again" {
  set_time_limit(2m)
  tab = open_pattern("birds-1")
  draw(tab, [(360, 120), (410, 160), (460, 120), (460, 240), (360, 240), (360, 120)])
  tab.click("Sky blue: a notch 40 mm deep")
  expect enclosed_area(tab.attribute(css(".culprit"), "d") else "") == 10_000.0
  expect tab.texts(css(".tag:not(.faded)")) == ["40 mm"]
  expect tab.texts(css(".tag.faded")).sorted() == ["hole", "mixed"]
  tab.click("Sky blue: a notch 40 mm deep")
  expect tab.count(css(".culprit, .faded")) == 0
  expect tab.texts(css(".tag")).sorted() == ["40 mm", "hole", "mixed"]
}
