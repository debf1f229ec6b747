// A sailing boat among waves.
import random { Rng }
import ../window/glass { Glass }
import ../window/plane { Vec }
import ./scenery { add_rays }
import ./shapes { Pose, disc, path }
import ./sketch { Sketch, about, in_turn }

table Weather | label: Str       | sky: Glass | rays: Glass | orb: Glass | jib: Glass | stripe: Glass {
  fair        | "in a fair wind" | :sky       | :ice        | :gold      | :amber     | :ruby
  sunset      | "at sunset"      | :amber     | :peach      | :ruby      | :plum      | :teal
  dawn        | "at first light" | :rose      | :peach      | :gold      | :violet    | :cobalt
  night       | "under the moon" | :midnight  | :violet     | :opal      | :gold      | :ruby
}

table Rig | label: Str | mainsail: Str {
  sloop   | "Sloop"    | "M 0 -14 L 0 -300 C -74 -236 -136 -130 -148 -24 Q -76 -40 0 -14"
  cutter  | "Cutter"   | "M 0 -14 L 0 -232 L -104 -288 Q -156 -160 -148 -24 Q -76 -40 0 -14"
}

pub fn sketch_boat(number: Int, edit rng: Rng) -> Sketch {
  (rig, weather) = (Rig.all[rng.below(Rig.all.size)], in_turn(number, Weather.all))
  var sketch = Sketch { title: "{rig.label} {weather.label}", ground: weather.sky }
  sun = Vec(about(edit rng, 392.0, 12.0), about(edit rng, 112.0, 26.0))
  add_rays(edit sketch, edit rng, weather.rays, sun)
  sketch.fill(weather.orb, disc(sun, about(edit rng, 54.0, 6.0)))
  horizon = about(edit rng, 344.0, 12.0).round()
  sketch.fill(:cobalt, path("M 0 {horizon} L 480 {horizon} L 480 600 L 0 600"))
  pose = Pose {
    at: Vec(about(edit rng, 226.0, 14.0), about(edit rng, 416.0, 6.0)),
    scale: about(edit rng, 1.04, 0.05),
    degrees: about(edit rng, -2.0, 4.0),
  }

  add_sails(edit sketch, edit rng, rig, weather, pose)
  add_hull(edit sketch, if rng.chance(0.5) { :umber } else { :ruby }, pose)
  first_crest = about(edit rng, -120.0, 60.0)
  span = about(edit rng, 150.0, 22.0)
  add_waves(edit sketch, :turquoise, Vec(first_crest, 466.0), span)
  add_waves(edit sketch, :teal, Vec(first_crest - span / 2.0, 528.0), span)
  sketch
}

fn add_sails(edit sketch: Sketch, edit rng: Rng, rig: Rig, weather: Weather, pose: Pose) {
  mainsail = pose.path(rig.mainsail)
  sketch.fill(:opal, mainsail)
  for stripe in 0..rng.between(1, 2) {
    (low, high) = (-108 - 68 * stripe, -140 - 68 * stripe)
    band =
      "M 10 {low} Q -70 {low - 24} -170 {low - 8} L -170 {high - 8} Q -70 {high - 24} 10 {high}"
    sketch.fill(weather.stripe, pose.path(band), within: mainsail)
  }

  sketch.fill(weather.jib, pose.path("M 0 -14 L 0 -270 C 84 -216 148 -120 156 -30 Q 76 -44 0 -14"))
  sketch.fill(:emerald, pose.path("M 0 -304 L 0 -340 Q 30 -338 62 -320 Q 30 -304 0 -304"))
  sketch.stroke(pose.path("M 0 6 L 0 -344"))
  sketch.stroke(pose.path("M 156 -30 L 172 -16"))
}

fn add_hull(edit sketch: Sketch, glass: Glass, pose: Pose) {
  hull = pose.path("M -168 -8 Q 0 22 190 -20 C 170 50 130 100 80 104 L -110 104 Q -160 70 -168 -8")
  sketch.fill(glass, hull)
  sketch.fill(:gold, pose.path("M -190 10 Q 0 48 210 -2 L 210 -50 L -190 -50"), within: hull)
  for x in [-64.0, 0.0, 64.0] { sketch.stroke(closed(disc(pose.place(Vec(x, 42.0)), 5.0))) }
}

fn closed(ring: [Vec]) -> List<Vec> { ring.list() + [ring[0]] }

// A row of crests, `span` apart, and all the water below them.
fn add_waves(edit sketch: Sketch, glass: Glass, first_crest: Vec, span: F64) {
  troughs = List.filled_by(7, i => "Q {span * (F64(i) + 0.4)} 62 {span * F64(i + 1)} 0")
  pose = Pose { at: first_crest }
  sketch.fill(glass, pose.path("M 0 0 {troughs.join(" ")} L {span * 7.0} 200 L 0 200"))
}
