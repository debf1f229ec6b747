import ../designs/catalog { Pattern, Subject, patterns_per_subject }

fn is_solved(pattern: Pattern) -> Bool {
  design = pattern.design()
  var attempt = Attempt(design)
  while attempt.advance(design) {}
  attempt.sound_leading(design) is not none
}

// slow/every-pattern.sh runs this on the whole book.
fn unsolved(per_subject: Size = patterns_per_subject) -> List<Pattern> {
  patterns = Subject.all.flat_map(subject => List.filled_by(per_subject, i => Pattern {
    subject,
    number: i + 1,
  }))

  patterns.filter(pattern => not is_solved(pattern))
}

test "the first patterns in the book can be leaded soundly" {
  set_time_limit(3m)
  expect unsolved(per_subject: 3) == []
}
