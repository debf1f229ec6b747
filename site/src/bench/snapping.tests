import ../designs/catalog { Pattern }
import ../testing/samples { at, leaded }
import ../window/runs { run_through }

fn snapped(x: F64, y: F64) -> Point {
  lead = leaded([[(100, 100), (200, 100), (200, 200)]])
  snap(Vec(x, y), 10.0, lead, leaded([[(100, 108), (400, 108)]]))
}

test "a place in the open stays where it is" { expect snapped(300.4, 299.6) == at(300, 300) }

test "a corner pulls harder than the lines that lead to it" {
  expect snapped(194.0, 101.0) == at(200, 100)
  expect snapped(185.0, 101.0) == at(185, 100)
}

test "lead is preferred to a border that's nearer" {
  expect snapped(150.0, 107.0) == at(150, 100)
  expect snapped(350.0, 103.0) == at(350, 108)
}

test "a place that's near the frame, or far outside it, goes on the frame" {
  expect snapped(473.0, 300.0) == at(480, 300)
  expect snapped(-90.0, 300.0) == at(0, 300)
}

test "a corner is sharp by its angle, even between a long strip and a short one" {
  for (end, expected) in [((210, 110), at(200, 100)), ((211, 110), at(194, 100))] {
    lead = leaded([[(20, 100), (200, 100), (end.0, end.1)]])
    expect snap(Vec(194.0, 101.0), 10.0, lead, Leading()) == expected
  }
}

test "a joint on the frame pulls as hard when a second line ends there" {
  lead = leaded([[(470, 100), (480, 300)], each([], [(480, 300), (470, 500)])])
  expect snap(Vec(480.0, 306.0), 10.0, lead, Leading()) == at(480, 300)
}

// The keyboard's pointer is always on a whole millimeter, and a mouse's is no finer.
fn can_be_picked(line: [Strip], leading: Leading) -> Bool {
  line.any(strip => {
    places =
      [0.5, 0.0, 1.0].map(share => Vec.of(strip.from).toward(Vec.of(strip.to), share).rounded())
    places.any(
      place => strip_near(Vec.of(place), 8.0, leading) is some(picked) and line.has(picked)
    )
  })
}

fn unpickable_borders(pattern: Pattern) -> List<Strip> {
  borders = pattern.design().borders
  borders.strips.filter(
    strip => strip.length() < 10.0 and not can_be_picked(run_through(strip, borders), borders)
  )
}

test "any border can be picked from a whole millimeter, however short it is" (pattern: Pattern) {
  set_time_limit(3m)
  expect unpickable_borders(pattern) == []
}

test "that goes for a border of 1 mm too" {
  expect unpickable_borders(Pattern { subject: :birds, number: 12 }) == []
}
