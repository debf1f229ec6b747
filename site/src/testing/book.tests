// The book's patterns for tests, and the windows that the apprentice makes of them.
import random { Rng }
import ../apprentice/advice { Advice, advise }
import ../apprentice/attempt { Attempt }
import ../designs/catalog { Pattern, Subject, patterns_per_subject }
import ../designs/design { Design }
import ../window/leading { Leading }

pub fn pattern_named(id: Str) -> Pattern { Pattern.from_id(id) else panic("no such pattern") }

pub fn borders_of(id: Str) -> Leading { pattern_named(id).design().borders }

pub fn whole_book() -> List<Pattern> {
  Subject.all.flat_map(subject => {
    List.filled_by(patterns_per_subject, i => Pattern { subject, number: i + 1 })
  })
}

// A pattern always gets the same random numbers, so a failure can be repeated.
pub fn rng_for(pattern: Pattern) -> Rng { random.stream(pattern.number, Int(pattern.subject)) }

// Takes the apprentice's advice until it has no more, and returns what that was.
pub fn follow_advice(edit leading: Leading, design: Design) -> List<Advice> {
  var given = List<Advice>()
  for _ in 0..200 {
    advice = advise(leading, design) else return given
    leading = advice.applied_to(leading, design.borders)
    given.push(advice)
  }

  panic("the apprentice is going round in circles")
}

pub fn finished(take leading: Leading, design: Design) -> Leading {
  _ = follow_advice(edit leading, design)
  leading
}

// What "Trace every border" and then "Have the apprentice mend one" give.
pub fn mended(pattern: Pattern) -> Leading {
  design = pattern.design()
  finished(design.borders, design)
}

// The window that sets the score to beat.
pub fn par_window(pattern: Pattern) -> Leading {
  design = pattern.design()
  var attempt = Attempt(design)
  while attempt.advance(design) {}
  attempt.sound_leading(design) else panic("the apprentice's window isn't sound")
}
