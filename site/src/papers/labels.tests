import ../glazier/room { find_cramping }
import ../testing/samples { odd_rims, ring }
import ../window/grid { Point }
import ../window/outline { sides_of }
import ../window/plane { Vec, is_inside }
import ./templates { Shape }

// Every place along the edge of this box has to be in the pane, and off its black lines.
pub fn expect_clear_box(least: Vec, most: Vec, corners: [Point]) {
  (polygon, sides) = (corners.map(Vec.of), sides_of(corners))
  for step in 0..=20 {
    Vec { x, y } = least.toward(most, F64(step) / 20.0)
    for place in [Vec(x, least.y), Vec(x, most.y), Vec(least.x, y), Vec(most.x, y)] {
      expect is_inside(place, polygon)
      expect sides.all(side => place.distance_to_line(side.from, side.to) > 1.0)
    }
  }
}

// These are the measures of DejaVu Sans, which is about as large as a sans-serif gets.
pub fn expect_clear_number(template: Template) {
  (size, middle) = (size_on_cartoon(template), template.room.center)
  (half, foot) = (F64("{template.number}".size) * 0.318 * size, middle.y + baseline * size)
  expect size >= 1.7 and half <= 10.0
  expect_clear_box(
    Vec(middle.x - half, foot - 0.93 * size),
    Vec(middle.x + half, foot + 0.24 * size),
    template.shape.corners,
  )
}

fn template_for(number: Int, corners: [Point]) -> Template {
  Template(number, Shape { glass: :sky, corners: corners.list(), halves: 0 })
}

test "a number is in the middle of a roomy pane, at full size" {
  template = template_for(43, ring([(0, 100), (300, 100), (300, 140), (0, 140)]))
  expect template.room.center == Vec(150.0, 120.0) and size_on_cartoon(template) == 10.0
}

test "a number clears the lines of the smallest pane that the glazier passes" {
  corners = ring([(0, 0), (30, 0), (15, 8)])
  expect_clear_number(template_for(each(7, 43, 888, 4000), corners))
  expect size_on_cartoon(template_for(43, corners)) > 2.8
}

test "a number clears the lines of any pane that has room enough" (seed: Int) {
  set_time_limit(2m)
  for rim in odd_rims(seed, 60) + odd_rims(seed, 400) {
    if find_cramping(rim) is not none { continue }
    for number in [8, 88, 888] { expect_clear_number(template_for(number, rim)) }
  }
}
