import ../../testing/samples { leaded, line }
import ../../window/grid { Across, Down }
import ../../window/panes { cut_panes }
import ../pegging { leading_of }

// A level border at y = 400 with a joint every 32 mm, and an upright one that ends on it.
fn level() -> List<Strip> { line(List.filled_by(16, i => (32 * i, 400))) }
fn upright() -> List<Strip> { line([(192, 0), (192, 368), (192, 400)]) }

// The lead that's off the level border, once these legs have been traced.
fn beside(legs: [Strip], lines: [List<(Across, Down)>]) -> Set<Strip> {
  after = traced(legs, leaded(lines), leading_of(level() + upright()))
  Set.of(after.strips.filter(strip => strip.from.y != 400 or strip.to.y != 400))
}

fn strips(lines: [List<(Across, Down)>]) -> Set<Strip> { Set.of(leaded(lines).strips) }

test "lead is moved from 3 mm off, and not from 4" {
  expect beside(level(), [[(0, 403), (480, 397)]]).is_empty()
  expect beside(level(), [[(0, 404), (480, 404)]]) == strips([[(0, 404), (480, 404)]])
}

test "lead on both sides of a border, or beside its own lead, becomes one line" {
  other = each(397, 400)
  expect beside(level(), [[(0, other), (480, other)], [(0, 403), (480, 403)]]).is_empty()
}

test "lead that goes on past what's traced stays there, and is tied across" {
  expect beside(level()[..6], [[(0, 403), (480, 403)]])
    == strips([[(192, 400), (192, 403), (480, 403)]])
}

test "lead that drifts off is moved for as far as it's near, if it slants by 1 in 20 or less" {
  expect beside(level(), [[(0, 400), (480, 424)]]) == strips([[(64, 400), (64, 403), (480, 424)]])
  expect beside(level(), [[(0, 400), (480, 425)]]) == strips([[(0, 400), (480, 425)]])
}

test "a line that met the moved lead is cut back or carried on, to end on the border" {
  off = each(397, 399, 401, 403)
  after =
    traced(level(), leaded([[(0, off), (480, off)], [(100, off), (100, 600)]]), leading_of(level()))
  expect after.millimeters() == 680
}

test "a line that met it at the frame moves along the frame" {
  expect beside(level(), [[(480, 397), (0, 397), (90, 0)]]) == strips([[(0, 400), (90, 0)]])
}

test "a border ends on the lead that stands in for the border that it meets, which stays" {
  y = each(397, 403)
  after = traced(upright(), leaded([[(0, y), (480, y)]]), leading_of(level() + upright()))
  expect after.millimeters() == 480 + y and after.strips.has(line([(0, y), (192, y)])[0])
}

// The first border is cut back to the old lead by a whole leg, so its lead ends at one of its
// joints.
test "a border that ended on lead which stood in for another still meets it when that's traced" {
  (first, second) =
    (line([(0, 311), (217, 308), (219, 307)]), line([(219, 307), (220, 317), (220, 600)]))
  borders = leading_of(first + second + line([(219, 307), (480, 304)]))
  begun = traced(first, leaded([[(215, 304), (221, 314)]]), borders)
  expect cut_panes(traced(second, begun, borders)).size == 2
}
