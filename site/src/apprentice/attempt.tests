import ../designs/catalog { Pattern, Subject }

// slow/every-pattern.sh runs this on the whole book.
fn is_solved(pattern: Pattern) -> Bool {
  design = pattern.design()
  var attempt = Attempt(design)
  while attempt.advance(design) {}
  attempt.sound_leading(design) is not none
}

test "the first patterns in the book can be leaded soundly" {
  set_time_limit(3m)
  expect is_solved(Pattern { subject: each(Subject.all), number: each(1..=3) })
}

test "it copes with shapes that all but touch" {
  set_time_limit(2m)
  expect is_solved(Pattern { subject: :birds, number: 75 })
  expect is_solved(Pattern { subject: :boats, number: 23 })
}
