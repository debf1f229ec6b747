import ../testing/samples { at, leaded, line }

test "a run goes round corners, and stops at a fork or the frame" {
  leading = leaded([[(90, 9), (0, 50), (30, 50), (30, 90), (200, 90)], [(80, 90), (80, 300)]])
  expect Leading.of(run_through(line([(30, 50), (30, 90)])[0], leading)).millimeters() == 120
}

test "a ring is one run" {
  leading = leaded([[(10, 10), (40, 10), (40, 50), (10, 10)]])
  expect run_through(leading.strips[0], leading).size == 3
}

test "bending the middle of a strip puts a kink in it" {
  bent = bend(leaded([[(0, 100), (80, 100)]]), at(40, 100), at(40, 130))
  expect Set.of(bent.strips) == Set.of(line([(0, 100), (40, 130), (80, 100)]))
}

test "a fork takes all of its strips with it" {
  bent = bend(leaded([[(0, 100), (80, 100)], [(40, 100), (40, 0)]]), at(40, 100), at(40, 70))
  expect bent.joints()[at(40, 70)].size == 3 and bent.millimeters() == 170
}
