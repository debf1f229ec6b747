import ../glazier/inspection { inspect }

test "tracing a pattern gives panes of one color, but never a sound window" {
  design = Pattern { subject: each(Subject.all), number: each(1..=12) }.design()
  inspection = inspect(design.borders, design.picture)
  expect inspection.pieces.size >= 15
  expect not inspection.pieces.any(piece => piece.flaws.any(flaw => flaw is :mixed(_) | :slit(_)))
  expect not inspection.is_sound()
}
