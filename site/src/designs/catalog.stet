// The pattern book. A subject and a number always give the same design.
import random
import ./birds { sketch_bird }
import ./boats { sketch_boat }
import ./design { Design }
import ./fruit { sketch_fruit }

pub const patterns_per_subject = 99

pub table Subject | label: Str {
  birds           | "Birds"
  fruit           | "Fruit"
  boats           | "Boats"
}

pub type PatternNumber = Int where 1 <= it <= patterns_per_subject

pub data Pattern { subject: Subject, number: PatternNumber }

pub fn Pattern.design(self) -> Design {
  var rng = random.stream(@number, Int(@subject))
  var sketch = match @subject {
    :birds => sketch_bird(@number, edit rng)
    :fruit => sketch_fruit(@number, edit rng)
    :boats => sketch_boat(@number, edit rng)
  }

  if rng.chance(0.5) { sketch.mirror() }
  Design.of(sketch)
}
