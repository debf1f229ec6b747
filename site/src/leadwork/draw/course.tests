import ../../testing/samples { leaded, line, ring }

test "a course goes round corners, and stops at a fork or at a joint of the old lead" {
  lines = line([(10, 10), (40, 10), (40, 50), (90, 50), (90, 90)]) + line([(40, 50), (40, 90)])
  courses = courses_of(lines, leaded([[(90, 50), (200, 50)]]).joints())
  expect courses[0].points == ring([(10, 10), (40, 10), (40, 50)])
  expect courses.map(course => course.length()) == [70.0, 50.0, 40.0, 40.0]
}

test "lead is in contact for as far as it's beside the course, and within 3 mm" {
  course = Course(ring([(100, 50), (300, 50)]))
  expect course.steps_on(line([(0, 54), (200, 54)])).is_empty()
  [[first, second]] = course.steps_on(line([(0, 53), (200, 53)])) else panic("expected one step")
  expect [first.lead, second.lead].list() == ring([(100, 53), (200, 53)])
  expect (first.along, second.along) == (0.0, 100.0)
}
