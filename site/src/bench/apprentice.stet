// The apprentice at the next bench, who leads the same pattern and will lend a hand.
import widgets/toasts
import ../apprentice/advice { advise }
import ../apprentice/attempt { Attempt }
import ../window/strip { Strip }
import ./workshop

// The lead that the apprentice's own window took. It's none until that's finished.
pub var par: Int? = none

// The lead that the apprentice has just laid, which gleams for a moment so that it can be found.
pub var fresh_lead = List<Strip>()

task lead_the_same_pattern {
  restart on workshop.pattern

  @par = none
  design = copy workshop.design
  var attempt = Attempt(design)
  await sleep(300ms)
  while attempt.advance(design) { await sleep(20ms) }
  @par = attempt.sound_leading(design)?.millimeters()
}

pub action lend_a_hand() {
  restart if running

  @fresh_lead = []
  advice = advise(workshop.leading, workshop.design) else {
    toasts.show("The apprentice is stumped. Try lifting some lead near the marks.")
    return
  }

  mended = advice.applied_to(workshop.leading, workshop.design.borders)
  @fresh_lead = mended.minus(workshop.leading.strips).strips
  workshop.replace_lead(mended)
  await sleep(1.6s)
  @fresh_lead = []
}
