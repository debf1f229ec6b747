// A window that's being leaded, and what the glazier has made of it.
import ../designs/catalog { Pattern }
import ../glazier/inspection { inspect }
import ../window/leading { Leading }

pub type Stage = on_bench | sent_back | lit

// Other files can't write these, so a change to the lead or the pattern takes a new Work, which
// starts on the bench.
pub type Work {
  pub readonly pattern: Pattern,
  pub readonly leading: Leading,
  pub readonly stage: Stage,
}
  // Only a sound window is lit, and only an unsound one is sent back.
  claim if @stage != :on_bench { (@stage == :lit) == is_sound(@leading, @pattern) }

pub fn Work.new(pattern: Pattern, take leading: Leading) -> Work {
  Work { pattern, leading, stage: :on_bench }
}

pub fn Work.hand_in(edit self) {
  claim @stage != :on_bench and @pattern == old @pattern and @leading == old @leading

  @stage = if is_sound(@leading, @pattern) { :lit } else { :sent_back }
}

pub fn Work.take_back(edit self) { @stage = :on_bench }

pub fn is_sound(leading: Leading, pattern: Pattern) -> Bool {
  inspect(leading, pattern.design().picture).is_sound()
}
