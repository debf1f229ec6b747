import ../../testing/samples { leaded, line }
import ../../window/grid { Across, Down }
import ./course { courses_of }

// How far across each stretch begins and ends, for a line right across the window at y = 455. The
// answer has to be the same whether that's one strip, or has a point every 32 mm.
fn shared_with(old_lead: [List<(Across, Down)>]) -> List<(Across, Across)> {
  leading = leaded(old_lead)
  lead = OldLead.of(leading)
  step = each(480, 32)
  new = line(List.filled_by(480 / step + 1, i => (i * step, 455)))
  shared_stretches(courses_of(new, lead.joints)[0], lead)
    .map(it => (it.start().lead.x, it.end().lead.x))
}

test "lead is shared as far as its ends, unless it's more than 3 mm off" {
  expect shared_with([[(0, 455), (300, 458)]]) == [(0, 300)]
  expect shared_with([[(0, 455), (300, 459)]]).is_empty()
  expect shared_with([[(40, 457), (90, 453)], [(200, 458), (300, 458)]]) == [(40, 90), (200, 300)]
}

test "lead is shared as far as a corner, however slight" {
  expect shared_with([[(0, 455), (300, 457), each((300, 600), (480, 470))]]) == [(0, 300)]
}

test "lead that drifts off in a straight line is a branch, even if it has joints" {
  expect shared_with([[(0, 455), (120, 457), (480, 463)]]).is_empty()
  expect shared_with([[(0, 455), (480, 463)], [(120, 0), (120, 600)]]).is_empty()
}

test "lead that leaves more steeply than 1 in 10 is a branch, even if it then turns a corner" {
  expect shared_with([[(0, 455), (31, 458), (31, 600)]]) == [(0, 31)]
  expect shared_with([[(0, 455), (29, 458), (29, 600)]]).is_empty()
}

test "lead is shared between two crossings, but not at just one" {
  expect shared_with([[(0, 445), (240, 457), (480, 445)]]) is [(192..=200, 280..=288)]
  expect shared_with([[(0, 445), (480, 465)]]).is_empty()
}

test "under 20 mm is only passing, unless the lead or the line ends there" {
  expect shared_with([[(100, 600), (100, 457), (120, 457), (120, 600)]]) == [(100, 120)]
  expect shared_with([[(100, 600), (100, 457), (119, 457), (119, 600)]]).is_empty()
  expect shared_with([[(100, 600), (100, 457), (110, 457)]]) == [(100, 110)]
  expect shared_with([[(0, 455), (5, 457)]]) == [(0, 5)]
}
