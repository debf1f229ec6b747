import ../glazier/calipers { expect_true_neck }
import ../glazier/inspection { inspect }
import ../glazier/ruler { expect_true_notches, expect_true_seams }

test "tracing a pattern gives panes of one color, but never a sound window" {
  design = Pattern { subject: each(Subject.all), number: each(1..=12) }.design()
  inspection = inspect(design.borders, design.picture)
  expect inspection.pieces.size >= 15
  expect not inspection.pieces.any(piece => piece.flaws.any(flaw => flaw is :mixed(_) | :slit(_)))
  expect not inspection.is_sound()
}

test "the slow models find the same flaws in a traced pattern as the glazier does" {
  set_time_limit(3m)
  design = Pattern { subject: each(Subject.all), number: each(1..=6) }.design()
  expect_true_seams(design.borders)
  for piece in inspect(design.borders, design.picture).pieces {
    expect_true_neck(piece.outline.rim, 1)
    expect_true_notches(piece.outline.rim)
  }
}
