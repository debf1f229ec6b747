// The pattern book. A subject and a number always give the same design.
import random
import ./birds { sketch_bird }
import ./boats { sketch_boat }
import ./design { Design }
import ./fruit { sketch_fruit }
import ./sketch { Sketch }

pub const patterns_per_subject = 99

pub table Subject | label: Str {
  birds           | "Birds"
  fruit           | "Fruit"
  boats           | "Boats"
}

pub type PatternNumber = Int where 1 <= it <= patterns_per_subject

pub data Pattern { subject: Subject, number: PatternNumber }

pub const first_pattern = Pattern { subject: :birds, number: 1 }

// This names the pattern in an address, and in what's saved.
pub fn Pattern.id(self) -> Text {
  claim Pattern.from_id(result) == some(self)

  "{@subject.name}-{@number}"
}

pub fn Pattern.name(self) -> Text { "{@subject.label} {@number}" }

pub fn Pattern.from_id(id: Str) -> Pattern? {
  (subject, some(number)) = id.cut('-') else return none
  Pattern {
    subject: try Subject.from_name(subject),
    number: try PatternNumber.of(try number.to_int()),
  }
}

// The pattern that's so many pages on. After the last comes the first.
pub fn Pattern.turned(self, pages: Int) -> Pattern {
  Pattern { ..self, number: (@number - 1 + pages).floor_mod(patterns_per_subject) + 1 }
}

pub fn Pattern.design(self) -> Design { Design.of(@sketch()) }

fn Pattern.sketch(self) -> Sketch {
  var rng = random.stream(@number, Int(@subject))
  var sketch = match @subject {
    :birds => sketch_bird(@number, edit rng)
    :fruit => sketch_fruit(@number, edit rng)
    :boats => sketch_boat(@number, edit rng)
  }

  if rng.chance(0.5) { sketch.mirror() }
  sketch
}
