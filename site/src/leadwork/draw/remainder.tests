import ../../testing/samples { leaded, line }
import ../../window/grid { Across, Down }
import ../../window/leading { Leading }
import ../pegging { laid_whole }
import ./drawing { drawn }

// The strips that are new once this line has been laid over the old lead.
fn added(old_lead: [List<(Across, Down)>], new: [(Across, Down)]) -> List<Strip> {
  before = leaded(old_lead)
  after = drawn(line(new), before, Leading())
  after.minus(before.strips).strips.sorted_by(strip => (strip.from.x, strip.from.y))
}

test "the rest begins on the old lead, and goes back to the line that was drawn" {
  expect added([[(0, 455), (300, 458)]], [(0, 455), (480, 455)])
    == line([(300, 458), (330, 455), (480, 455)])
}

test "a gap of under 3 mm is still closed, at the frame or at other lead" {
  expect added([[(0, 455), (478, 457)]], [(0, 455), (480, 455)]) == line([(478, 457), (480, 455)])
  expect added([[(0, 455), (298, 457)], [(300, 0), (300, 455)]], [(0, 455), (300, 455)])
    == line([(298, 457), (300, 455)])
}

test "two old lines that overlap side by side are tied straight across" {
  expect added(
    [[(0, 455), (250, 457)], [(200, 453), (250, 453), (480, 455)]],
    [(0, 455), (480, 455)],
  ) == line([(250, 453), (250, 457)])
}

test "a line from one side of a narrow branch along the other doesn't tie them" {
  expect added([[(0, 455), (480, 455)], [(100, 455), (480, 435)]], [(140, 453), (400, 455)])
    .is_empty()
}

test "a dab on old lead adds nothing" {
  expect added([[(0, 40), (96, 40), (480, 40)]], [(93, 40), (96, 40)]).is_empty()
  expect added([[(288, 225), (384, 258)]], [(353, 247), (354, 247)]).is_empty()
}

test "a narrow branch or crossing is laid as it is, though other lead crosses where it's thin" {
  before = laid_whole(
    [40, 92, 221, 252].flat_map(x => line([(x, 0), (x, 600)])),
    leaded([[(0, 300), (210, 300), (244, 300), (480, 300)]]),
  )
  new = line([each((2, 300), (0, 292), (477, 300)), (480, 308)])
  expect drawn(new, before, Leading()).is_same_as(laid_whole(new, before))
}

test "a border ends on the lead that stands in for the border that it meets" {
  borders = leaded([[(0, 400), (480, 400)], [(200, 0), (200, 400)]])
  y = each(397, 403)
  after = drawn(line([(200, 0), (200, 400)]), leaded([[(0, y), (480, y)]]), borders)
  expect after.millimeters() == 480 + y and after.joints()[Point { x: 200, y }].size == 3
}
