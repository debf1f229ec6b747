import ../designs/shapes { path }
import ../designs/sketch { Sketch }
import ../window/samples { leaded }

fn seascape() -> Design {
  var sketch = Sketch { title: "Sea and sky", ground: :sky }
  sketch.fill(:teal, path("M 0 400 L 480 400 L 480 600 L 0 600"))
  Design.of(sketch)
}

test "it traces a border, lifts a loose end, kinks the seam and then stops" {
  design = seascape()
  var leading = leaded([[(0, 50), (90, 50)]]), given = List<Advice>()
  while advise(leading, design) is some(advice) {
    leading = advice.applied_to(leading)
    given.push(advice)
  }

  expect given is [:trace(_), :lift(_), :kink(_, _)]
  expect inspect(leading, design.picture).is_sound()
}
