import ../leadwork/pegging { laid_whole, leading_of }
import ../testing/samples { at, crowded, leaded, line }
import ./grid { Across, Down }

test "lead is charged by its length" {
  expect Leading().millimeters() == 0
  expect leaded([[(10, 10), (40, 50), (40, 150)]]).millimeters() == 150
}

test "the bill is rounded once, and not for each strip" {
  zigzag: List<(Across, Down)> = List.filled_by(101, i => (30 + 3 * i, 30 + 3 * (i % 2)))
  expect leaded([zigzag]).millimeters() == 424
}

test "a line that's drawn again, backward or in part, is charged once" {
  expect leaded([[(10, 10), (310, 410), (10, 10)]]).millimeters() == 500
  expect leaded([[(10, 50), (110, 50)], [(60, 50), (160, 50)]]).millimeters() == 150
  expect leaded([[(50, 40), (50, 60)], [(50, 10), (50, 110)]]).millimeters() == 100
}

test "the side that two panes share is charged once" {
  left: List<(Across, Down)> = [(100, 100), (200, 100), (200, 200), (100, 200), (100, 100)]
  right: List<(Across, Down)> = [(200, 100), (300, 100), (300, 200), (200, 200), (200, 100)]
  expect leaded([left, right]).millimeters() == 700
}

test "the frame is free" {
  expect leaded([[(0, 0), (480, 0), (480, 600), (0, 600), (0, 0)]]).strips.is_empty()
}

test "lines that cross get a joint" {
  cross = leaded([[(0, 100), (200, 100)], [(50, 0), (50, 300)]])
  expect cross.joints()[at(50, 100)].size == 4
  expect cross.millimeters() == 500
}

test "a line that ends just beside another is joined to it" {
  tee = leaded([[(0, 100), (300, 200)], [(100, 0), (100, 133)]])
  expect tee.joints()[at(100, 133)].size == 3
}

// Whether you can get from the first point to all the others, along lead and the frame.
fn are_joined(leading: Leading, points: [Point]) -> Bool {
  var joints = leading.joints()
  corner = at(0, 0)
  for point in joints.keys() + points.list() {
    if not point.is_on_frame() { continue }
    joints.get_or_insert(point, []).push(corner)
    joints.get_or_insert(corner, []).push(point)
  }

  var waiting = points.first_items(1).list(), seen = Set.of(waiting)
  while waiting.pop() is some(point) {
    for next in joints[point] {
      if seen.add(next) { waiting.push(next) }
    }
  }

  points.all(point => seen.has(point))
}

test "any scribble settles, in one piece" (places: List<(Across, Down)>) {
  for scribble in [line(places), line(crowded(places))] {
    expect are_joined(leading_of(scribble), scribble.flat_map(strip => [strip.from, strip.to]))
  }
}

test "going over a drawing again costs nothing" (places: [(Across, Down); 12]) {
  drawn = leaded([places.list()])
  expect laid_whole(line(places), drawn).is_same_as(drawn)
}

test "going over lines that their joints have nudged costs nothing" {
  lines = line([(0, 0), (1, 1), (0, 0), (2, 2), (2, 1), (0, 2), (1, 2), (0, 0)])
  expect laid_whole(lines, leading_of(lines)).is_same_as(leading_of(lines))
}
