import ../../testing/book { borders_of }
import ../../testing/samples { at, has_slit, leaded, line, shifted_by }
import ../../window/grid { Across, Down }
import ../../window/runs { run_through }
import ../pegging { leading_of }

fn with_line(before: Leading, places: [(Across, Down)]) -> Leading {
  drawn(line(places), before, Leading())
}

test "a tie that would only be a slit is left out, unless it's drawn by itself" {
  before =
    leaded([[(100, 100), (200, 100), (150, 200), (100, 100)], [(80, 0), (130, 98), (160, 0)]])
  expect with_line(before, [(130, 98), (190, 100)]).is_same_as(before)
  expect with_line(before, [(130, 98), (130, 100)]).millimeters() == before.millimeters() + 2
}

test "a tie that would close off a hidden pane is left out" {
  before = leaded([[(0, 455), (480, 455)], [(104, 455), (106, 449), (110, 453), (140, 0)]])
  expect with_line(before, [(110, 453), (300, 455)]).is_same_as(before)
}

test "a tie is kept if it divides the glass, or joins up lead that will" {
  for level in [line([(0, 455), (480, 455)]), line([(50, 455), (400, 455)])] {
    before = laid_whole(level, leaded([[(60, 0), (110, 453), (160, 0)]]))
    expect with_line(before, [(110, 453), (300, 455)]).joints()[at(110, 453)].has(at(110, 455))
  }
}

test "a line whose joints pinch two strips together leaves no stub" {
  expect not has_slit(with_line(borders_of("boats-3"), [(77, 600), (270, 0)]))
  expect not has_slit(with_line(borders_of("fruit-7"), [(144, 600), (165, 0)]))
}

test "a line that's drawn 2 mm past other lead, and 2 mm short of its end, leaves both stubs" {
  before = leaded([[(0, 100), (102, 100)]])
  expect with_line(before, [(100, 0), (100, 102)]).millimeters() == 204
}

test "drawing every border, when one's lead has shifted, leaves no stub or extra pane, and is done once" {
  set_time_limit(2m)
  (id, strip, (across, down)) = each(
    ("birds-15", line([(180, 237), (188, 228)])[0], (2, 2)),
    ("boats-30", line([(404, 299), (417, 301)])[0], (1, 2)),
    ("boats-31", line([(100, 486), (109, 480)])[0], (-2, 1)),
    ("birds-37", line([(236, 184), (239, 192)])[0], (-3, 0)),
    ("fruit-38", line([(116, 406), (125, 406)])[0], (-3, 1)),
    ("fruit-13", line([(28, 240), (28, 269)])[0], (3, 1)),
  )

  borders = borders_of(id)
  shifted = shifted_by(across, down, run_through(strip, borders))
  after = drawn(borders.strips, leading_of(shifted), borders)
  expect not has_slit(after) and cut_panes(after).size == cut_panes(borders).size
  expect drawn(borders.strips, after, borders).is_same_as(after)
}
