// The things that several kinds of design have in them.
import random { Rng }
import ../window/glass { Glass }
import ../window/plane { Vec }
import ./shapes { Pose, path }
import ./sketch { Sketch, about }

// A leaf that points to the right from its stalk, with a light half and a dark half.
pub fn add_leaf(edit sketch: Sketch, pose: Pose) {
  sketch.fill(:lime, pose.path("M 0 0 C 16 -40 68 -36 96 0 L 0 0"))
  sketch.fill(:emerald, pose.path("M 0 0 C 16 40 68 36 96 0 L 0 0"))
  for vein in ["M 40 -17 L 24 0 L 40 17", "M 62 -14 L 48 0 L 62 14"] {
    sketch.stroke(pose.path(vein))
  }
}

// Every other wedge of the sky round a sun.
pub fn add_rays(edit sketch: Sketch, edit rng: Rng, glass: Glass, center: Vec) {
  first = about(edit rng, 0.0, 36.0)
  for ray in 0..5 {
    sketch.fill(
      glass,
      Pose { at: center, degrees: first + 72.0 * F64(ray) }.path(
        "M 20 -5 L 800 -215 L 800 215 L 20 5"
      ),
    )
  }
}

// Everything below a line that rolls gently across the window.
pub fn add_hill(edit sketch: Sketch, edit rng: Rng, glass: Glass, height: F64, swell: F64) {
  (left, right) = (about(edit rng, height, 8.0), about(edit rng, height, 8.0))
  ridge = "M -10 {left} C 170 {height - swell} 310 {height + swell} 490 {right}"
  sketch.fill(glass, path("{ridge} L 490 610 L -10 610"))
}
