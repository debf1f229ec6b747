import ../leadwork/pegging { leading_of }
import ../testing/samples { leaded, line }

test "a run goes round corners, and stops at a fork or the frame" {
  leading = leaded([[(90, 9), (0, 50), (30, 50), (30, 90), (200, 90)], [(80, 90), (80, 300)]])
  expect leading_of(run_through(line([(30, 50), (30, 90)])[0], leading)).millimeters() == 120
}

test "a ring is one run" {
  leading = leaded([[(10, 10), (40, 10), (40, 50), (10, 10)]])
  expect run_through(leading.strips[0], leading).size == 3
}
