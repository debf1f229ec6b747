import ../leadwork/pegging { leading_of }
import ../testing/samples { leaded, line }

test "a run goes round corners, and stops at a fork or the frame" {
  leading = leaded([[(90, 9), (0, 50), (30, 50), (30, 90), (200, 90)], [(80, 90), (80, 300)]])
  expect leading_of(run_through(line([(30, 50), (30, 90)])[0], leading)).millimeters() == 120
}

test "a ring is one run" {
  leading = leaded([[(10, 10), (40, 10), (40, 50), (10, 10)]])
  expect run_through(leading.strips[0], leading).size == 3
}

test "strips of the same run give it once" {
  leading = leaded([[(0, 50), (30, 50), (30, 90), (200, 90)], [(80, 90), (80, 300)]])
  strips = line([(80, 90), (80, 300)]) + line([(0, 50), (30, 50), (30, 90)])
  expect runs_of(strips, leading).map(run => run.sum(Strip.length)) == [210.0, 120.0]
}
