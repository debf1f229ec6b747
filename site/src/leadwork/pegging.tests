import ../testing/book { borders_of }
import ../testing/samples { leaded, line }
import ../window/routes { route_along }
import ./draw/drawing { drawn }

test "a line that a curved border would drag over 3 mm off is kept on course, and charged once" {
  set_time_limit(2m)
  (id, new) = each(
    ("boats-1", line([(0, 397), (480, 477)])),
    ("boats-9", line([(0, 266), (480, 54)])),
    ("boats-73", line([(263, 0), (319, 600)])),
    ("birds-37", line([(0, 376), (480, 340)])),
    ("birds-73", line([(0, 449), (480, 365)])),
  )

  borders = borders_of(id)
  once = drawn(new, borders, borders)
  expect route_along(new[0], 3, once.joints()) is not none
  expect drawn(new, once, borders).is_same_as(once)
}

test "a line that's dragged just 3 mm off isn't pegged" {
  before = laid_whole(
    [63, 62, 40].flat_map(x => line([(x, 0), (x, 600)])),
    leaded([[(0, 300), (3, 300), (18, 300), (480, 300)]]),
  )
  expect drawn(line([(0, 300), (480, 331)]), before, Leading()).millimeters() == 2121
}

test "a line that the rest of its own drawing would drag off is pegged too" {
  lines = each(
    line([(0, 0), (11, 7), (3, 4), (0, 0), (0, 6), (49, 6), (0, 3), (2, 0), (8, 7), (9, 0)]),
    line([(0, 4), (114, 12), (0, 1), (0, 10), (3, 1), (5, 3), (0, 28), (0, 0), (5, 5), (1, 4)]),
    line([(0, 0), (49, 152), (1, 0), (3, 0), (6, 1), (0, 13), (5, 3), (2, 0), (4, 1)]),
  )

  expect laid_whole(lines, leading_of(lines)).is_same_as(leading_of(lines))
}

test "nothing is laid if every try would move old lead over 3 mm" {
  (before, new) = (leaded([[(0, 300), (480, 300)]]), line([(240, 0), (240, 600)]))
  for (y, is_laid) in [(303, true), (304, false)] {
    laid = leaded([[(0, 300), (240, y), (480, 300)], [(240, 0), (240, 600)]])
    expect laid_on_course(new, new, before, _ => copy laid) == if is_laid { laid } else { before }
  }
}
