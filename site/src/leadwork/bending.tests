import ../testing/samples { at, leaded, line }

test "bending the middle of a strip puts a kink in it" {
  bent = bend(leaded([[(0, 100), (80, 100)]]), at(40, 100), at(40, 130))
  expect Set.of(bent.strips) == Set.of(line([(0, 100), (40, 130), (80, 100)]))
}

test "a fork takes all of its strips with it" {
  bent = bend(leaded([[(0, 100), (80, 100)], [(40, 100), (40, 0)]]), at(40, 100), at(40, 70))
  expect bent.joints()[at(40, 70)].size == 3 and bent.millimeters() == 170
}
