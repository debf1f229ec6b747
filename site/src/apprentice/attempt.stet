// The apprentice's own try at a pattern, which sets the score to beat. It goes a step at a time, so
// that the page stays responsive while it's worked out.
import ../designs/design { Design }
import ../glazier/inspection { inspect }
import ../window/leading { Leading }
import ./advice { Advice, advise }

const max_steps = 80

// Once it's done mending, it goes back over its steps and drops those that it can do without.
type Stage = mending | thinning(steps_left: Size)

pub type Attempt { leading: Leading, steps: List<Advice> = [], stage: Stage = :mending }

pub fn Attempt.new(design: Design) -> Attempt { Attempt { leading: design.borders } }

// Returns false when there's nothing more to do.
pub fn Attempt.advance(edit self, design: Design) -> Bool {
  match @stage {
    :mending => @mend(design)
    :thinning(0) => return false
    :thinning(steps_left) => @try_without(steps_left - 1, design)
  }

  true
}

// The lead that it has laid, if the glazier would pass that.
pub fn Attempt.sound_leading(self, design: Design) -> Leading? {
  if inspect(@leading, design.picture).is_sound() { @leading } else { none }
}

fn Attempt.mend(edit self, design: Design) {
  if @steps.size < max_steps and advise(@leading, design) is some(advice) {
    @leading = advice.applied_to(@leading, design.borders)
    @steps.push(advice)
  } else {
    @stage = :thinning(@steps.size)
  }
}

fn Attempt.try_without(edit self, step: Size, design: Design) {
  @stage = :thinning(step)
  var thinner = design.borders
  for index, advice in @steps {
    if index != step { thinner = advice.applied_to(thinner, design.borders) }
  }

  if inspect(thinner, design.picture).is_sound() {
    @leading = thinner
    @steps.remove(step)
  }
}
