// A bird on a leafy branch, with the sun or the moon behind it.
import random { Rng }
import ../window/glass { Glass }
import ../window/plane { Vec }
import ./scenery { add_hill, add_leaf }
import ./shapes { Pose, disc }
import ./sketch { Sketch, about, in_turn }

// `beak` is how far forward its tip reaches, and `tail` scales the tail.
table Bird   | back: Glass | breast: Glass | wing: Glass | quills: Glass | beak: Int | tail: F64 {
  kingfisher | :cobalt     | :amber        | :turquoise  | :teal         | 152       | 0.9
  cardinal   | :ruby       | :rose         | :mulberry   | :plum         | 130       | 1.15
  jay        | :cobalt     | :ice          | :sky        | :teal         | 140       | 1.2
  robin      | :umber      | :ruby         | :amber      | :plum         | 134       | 0.95
}

table name_of(bird: Bird) -> Str {
  :kingfisher => "Kingfisher"
  :cardinal   => "Cardinal"
  :jay        => "Blue jay"
  :robin      => "Robin"
}

table Hour | label: Str     | sky: Glass | orb: Glass | far: Glass | near: Glass {
  noon     | "at noon"      | :sky       | :gold      | :violet    | :plum
  night    | "by moonlight" | :midnight  | :opal      | :violet    | :teal
  dawn     | "at dawn"      | :peach     | :opal      | :rose      | :violet
}

pub fn sketch_bird(number: Int, edit rng: Rng) -> Sketch {
  (bird, hour) = (in_turn(number, Bird.all), in_turn(number, Hour.all))
  var sketch = Sketch { title: "{name_of(bird)} {hour.label}", ground: hour.sky }
  pose = Pose {
    at: Vec(about(edit rng, 256.0, 12.0), about(edit rng, 252.0, 14.0)),
    scale: about(edit rng, 1.04, 0.04),
    degrees: about(edit rng, -3.0, 5.0),
  }

  sketch.fill(hour.orb, disc(pose.place(Vec(28.0, -72.0)), about(edit rng, 140.0, 8.0)))
  add_hill(edit sketch, edit rng, hour.far, 490.0, about(edit rng, 90.0, 25.0))
  add_hill(edit sketch, edit rng, hour.near, 556.0, about(edit rng, 30.0, 40.0))
  add_branch(edit sketch, edit rng, pose)
  add_bird(edit sketch, bird, pose)
  sketch
}

// Where leaves may grow on the branch, and which way they point.
const buds = [(140.0, 87.0, -50.0), (110.0, 95.0, 58.0), (10.0, 108.0, 72.0), (-196.0, 98.0, -88.0)]

// The branch is posed with the bird, so that it stays under its feet.
fn add_branch(edit sketch: Sketch, edit rng: Rng, pose: Pose) {
  for (x, y, lean) in buds {
    if rng.chance(0.15) { continue }
    (scale, degrees) = (about(edit rng, 0.98, 0.08), about(edit rng, lean, 9.0))
    add_leaf(edit sketch, Pose { at: pose.place(Vec(x, y)), scale, degrees })
  }

  overhang = Vec(-8.0, about(edit rng, 50.0, 14.0))
  add_leaf(edit sketch, Pose { at: overhang, scale: 1.1, degrees: about(edit rng, 20.0, 12.0) })
  top = "M -320 65 C -180 95 -20 129 290 41"
  sketch.fill(:umber, pose.path("{top} L 290 61 C -20 155 -180 125 -320 99"))
}

fn add_bird(edit sketch: Sketch, bird: Bird, pose: Pose) {
  add_tail(edit sketch, bird, Pose {
    at: pose.place(Vec(-52.0, 46.0)),
    scale: bird.tail,
    degrees: pose.degrees + 122.0,
  })

  if bird is :cardinal | :jay {
    sketch.fill(bird.back, pose.path("M 70 -104 Q 44 -150 -12 -152 Q 12 -120 6 -76"))
  }

  sketch.fill(
    if bird is :kingfisher { :ruby } else { :amber },
    pose.path("M 78 -96 L {bird.beak} -74 L 80 -56"),
  )
  body = pose.path(
    "M 92 -78 C 82 -124 16 -128 0 -72 C -8 -36 -60 0 -84 56 C -50 92 30 96 68 40 C 90 6 98 -40 92 -78"
  )
  sketch.fill(bird.back, body)
  sketch.fill(
    bird.breast,
    pose.path("M 120 -40 Q 60 -62 10 -30 L -30 30 L -20 120 L 130 110"),
    within: body,
  )
  add_wing(edit sketch, bird, pose)
  sketch.dot(pose.place(Vec(62.0, -82.0)))
  for leg in ["M 2 80 L 8 100 L 20 106", "M 26 72 L 34 96 L 46 102"] {
    sketch.stroke(pose.path(leg))
  }
}

fn add_wing(edit sketch: Sketch, bird: Bird, pose: Pose) {
  wing =
    pose.path("M -8 -58 C 32 -54 46 -10 16 24 C -14 56 -84 62 -142 52 C -104 14 -62 -56 -8 -58")
  sketch.fill(bird.wing, wing)
  sketch.fill(bird.quills, pose.path("M -84 -40 Q -64 22 20 38 L -20 100 L -180 80"), within: wing)
  for feather in [
    "M -66 14 Q -86 32 -108 42",
    "M -46 29 Q -58 40 -74 46",
    "M -30 -26 Q -26 -8 -8 -14",
    "M -14 -2 Q -6 12 8 2",
  ] {
    sketch.stroke(pose.path(feather))
  }
}

// Two long feathers, which point to the right until they're posed.
fn add_tail(edit sketch: Sketch, bird: Bird, pose: Pose) {
  sketch.fill(bird.quills, pose.path("M 0 0 L 0 -20 L 136 -32 C 162 -32 164 -8 148 0 L 0 0"))

  // The wing is seen against the body and the sun, but this feather would be lost in the sky.
  glass = if bird.wing == sketch.ground { Glass.turquoise } else { bird.wing }
  sketch.fill(glass, pose.path("M 0 0 L 0 20 L 136 32 C 162 32 164 8 148 0 L 0 0"))
}
