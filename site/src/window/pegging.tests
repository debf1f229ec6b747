import ../designs/catalog { Pattern, Subject }
import ./routes { route_along }
import ./samples { line }

test "a line that a curved border would drag over 3 mm off is kept on course, and charged once" {
  set_time_limit(2m)
  (id, new) = each(
    ("boats-1", line([(0, 397), (480, 477)])),
    ("boats-9", line([(0, 266), (480, 54)])),
    ("boats-73", line([(263, 0), (319, 600)])),
    ("birds-37", line([(0, 376), (480, 340)])),
    ("birds-73", line([(0, 449), (480, 365)])),
  )

  borders = (Pattern.from_id(id) else panic("no such pattern")).design().borders
  drawn = borders.plus_rest_of(new, borders)
  expect route_along(new[0], 3, drawn.joints()) is not none
  expect drawn.plus_rest_of(new, borders).is_same_as(drawn)
}
