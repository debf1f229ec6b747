import test_tabs { css }
import ../testing/player { open_pattern }

with test_tabs

test "no tag or other dot hides a dot, and no tag hides another, on a desk or a phone" {
  set_time_limit(3m)
  tab = open_pattern(each("fruit-4", "boats-2"))
  tab.click("Trace every border")
  for width in [1280, 360] {
    tab.resize(width, 860)
    (dots, tags) = (tab.bounding_boxes(css(".mark circle")), tab.bounding_boxes(css(".tag rect")))
    middles = dots.map(dot => (dot.x + dot.width / 2.0, dot.y + dot.height / 2.0))
    for i, (x, y) in middles {
      expect not tags.any(it => it.x < x < it.x + it.width and it.y < y < it.y + it.height)

      // A dot may have a smaller one on top of it, if at least two thirds of it still shows.
      for j in i + 1..dots.size {
        is_on_top = (middles[j].0 - x).hypot(middles[j].1 - y) < dots[j].width / 2.0
        is_same_kind = dots[j].width.is_near(dots[i].width, 0.01)
        expect is_same_kind
          or not is_on_top
          or 3.0 * dots[j].width.pow(2.0) <= dots[i].width.pow(2.0)
      }
    }

    // A tag's ends are round, so their boxes may overlap at a corner.
    for i, a in tags {
      for b in tags[i + 1..] {
        across = max((a.x - b.x).abs() - (a.width - a.height), 0.0)
        expect across.hypot(a.y - b.y) >= a.height
      }
    }
  }
}
