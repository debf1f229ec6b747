// A drawing as an artist makes it: shapes on top of shapes, and then a little paint.
import random { Rng }
import ../window/glass { Glass }
import ../window/grid { window_width }
import ../window/plane { Vec, is_inside }

// A shape that has a `stencil` shows only inside that.
pub data Layer { glass: Glass, shape: List<Vec>, stencil: List<Vec>? }

// Details such as eyes and veins are painted on the glass, so they need no lead.
pub type Paint = stroke(List<Vec>) | dot(Vec)

pub data Sketch { title: Text, ground: Glass, layers: List<Layer> = [], paint: List<Paint> = [] }

pub fn Sketch.fill(edit self, glass: Glass, take shape: List<Vec>, take within: List<Vec>? = none) {
  @layers.push(Layer { glass, shape, stencil: within })
}

pub fn Sketch.stroke(edit self, take line: List<Vec>) { @paint.push(:stroke(line)) }

pub fn Sketch.dot(edit self, center: Vec) { @paint.push(:dot(center)) }

pub fn Sketch.glass_at(self, place: Vec) -> Glass {
  @layers.last_where(layer => layer.shows_at(place))?.glass else @ground
}

fn Layer.shows_at(self, place: Vec) -> Bool {
  if @stencil is some(stencil) and not is_inside(place, stencil) { return false }
  is_inside(place, @shape)
}

pub fn Sketch.mirror(edit self) {
  for edit layer in @layers {
    layer.shape = layer.shape.map(mirrored)
    layer.stencil = layer.stencil.map(stencil => stencil.map(mirrored))
  }

  @paint = @paint.map(paint => match paint {
    :stroke(line) => Paint.stroke(line.map(mirrored))
    :dot(center) => Paint.dot(mirrored(center))
  })
}

fn mirrored(place: Vec) -> Vec { Vec(F64(window_width) - place.x, place.y) }

// A number that's within `spread` of the middle, either way.
pub fn about(edit rng: Rng, middle: F64, spread: F64) -> F64 {
  middle + spread * (2.0 * rng.float() - 1.0)
}

// Patterns go through the choices in order, so that neighbors in the book never look alike.
pub fn in_turn<T: Copy>(number: Int, choices: [T]) -> T { choices[(number - 1) % choices.size] }
