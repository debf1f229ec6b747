import ../testing/samples { at, ring }
import ./templates { Shape }

const corners = ring([(193, 0), (223, 0), (220, 12), (202, 4)])

fn sample() -> Blank {
  Blank.of(Template(2, Shape { glass: :sky, corners, halves: 360 }))
}

test "a blank has 5 mm to spare on every side" {
  expect sample() == Blank { number: 2, least: at(193, 0), across: 40, down: 22 }
}

fn laid_at(left: Int, top: Int, is_turned: Bool) -> List<Point> {
  laid = Laid { blank: sample(), left, top, is_turned }
  corners.map(it => laid.place_of(Vec.of(it)).rounded())
}

test "a piece is moved or turned with its blank, and still runs clockwise" {
  expect laid_at(100, 200, false) == ring([(105, 205), (135, 205), (132, 217), (114, 209)])
  expect laid_at(100, 200, true) == ring([(117, 205), (117, 235), (105, 232), (113, 214)])
}
