import ../glazier/calipers { expect_true_neck }
import ../glazier/inspection { inspect }
import ../glazier/ruler { expect_true_notches, expect_true_seams }
import ../window/plane { Vec, is_inside }

test "tracing a pattern gives panes of one color, but never a sound window" {
  design = Pattern { subject: each(Subject.all), number: each(1..=12) }.design()
  inspection = inspect(design.borders, design.picture)
  expect inspection.pieces.size >= 15
  expect not inspection.pieces.any(piece => piece.flaws.any(flaw => flaw is :mixed(_) | :slit(_)))
  expect not inspection.is_sound()
}

test "the slow models find the same flaws in a traced pattern as the glazier does" {
  set_time_limit(3m)
  design = Pattern { subject: each(Subject.all), number: each(1..=6) }.design()
  expect_true_seams(design.borders)
  for piece in inspect(design.borders, design.picture).pieces {
    expect_true_neck(piece.outline.rim, 1)
    expect_true_notches(piece.outline.rim)
  }
}

// Which of the sketch's shapes is seen at this place. It's none for the background.
fn shape_at(place: Vec, sketch: Sketch) -> Int? {
  sketch.layers.find_last_where(layer => {
    is_inside(place, layer.shape) and is_inside(place, layer.stencil else layer.shape)
  })
}

// A crest is drawn apart from the head, and is meant to run into it just by the eye.
fn is_by_an_eye(place: Vec, sketch: Sketch) -> Bool {
  sketch.paint.any(paint => paint is :dot(eye) and eye.distance(place) < 65.0)
}

test "in the whole book, no shape is seen against its own color" {
  set_time_limit(3m)
  pattern = Pattern { subject: each(Subject.all), number: each(1..=patterns_per_subject) }
  sketch = pattern.sketch()
  for layer in sketch.layers {
    for i, from in layer.shape {
      to = layer.shape[(i + 1) % layer.shape.size]
      middle = from.toward(to, 0.5)
      is_in_window = 0.0 < middle.x < 480.0 and 0.0 < middle.y < 600.0
      if not is_in_window or is_by_an_eye(middle, sketch) { continue }
      step = Vec.heading(to.minus(from).degrees() + 90.0).times(0.1)
      (left, right) = (middle.minus(step), middle.plus(step))
      expect shape_at(left, sketch) == shape_at(right, sketch)
        or sketch.glass_at(left) != sketch.glass_at(right)
    }
  }
}
