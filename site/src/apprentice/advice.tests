import ../designs/shapes { path }
import ../designs/sketch { Sketch }
import ../glazier/breakage { cracks_in }
import ../glazier/findings { findings_of }
import ../glazier/tags { tag_places }
import ../testing/book { finished, follow_advice }
import ../testing/samples { Wobble, crowded, leaded }
import ../window/grid { Across, Down }

fn seascape() -> Design {
  var sketch = Sketch { title: "Sea and sky", ground: :sky }
  sketch.fill(:teal, path("M 0 400 L 480 400 L 480 600 L 0 600"))
  Design.of(sketch)
}

test "it traces a border, lifts a loose end, kinks the seam and then stops" {
  design = seascape()
  var leading = leaded([[(0, 50), (90, 50)]])
  expect follow_advice(edit leading, design)
    is [:make(:trace(_)), :make(:lift(_)), :make(:bend(_, _))]
  expect inspect(leading, design.picture).is_sound()
}

test "lead that's beside part of a border is moved onto it, and charged once" {
  (design, leading) = (seascape(), leaded([[(0, 402), (300, 402)]]))
  expect advise(leading, design)?.applied_to(leading, design.borders) == design.borders
}

test "any scribble can be reported on, cracked and advised on" (places: [(Across, Down); 7]) {
  set_time_limit(3m)
  design = seascape()
  for scribble in [leaded([places.list()]), leaded([crowded(places)])] {
    leading = laid_whole(scribble.strips, design.borders)
    inspection = inspect(leading, design.picture)
    expect tag_places(findings_of(inspection)).all(place => place.x.is_finite())
    expect inspection.pieces.all(piece => piece.is_rejected() or cracks_in(piece).is_empty())
    if advise(leading, design) is some(advice) {
      expect not advice.applied_to(leading, design.borders).is_same_as(leading)
    }
  }
}

test "it leaves no pane mixed, however lead wobbles along a border" (wobbles: [Wobble; 6]) {
  set_time_limit(2m)
  design = seascape()
  leading = finished(leaded([List.filled_by(6, i => (96 * i, 400 + wobbles[i]))]), design)
  expect not inspect(leading, design.picture).pieces.any(piece => piece.is_mixed())
}

test "it lifts a splinter's side, and not the border that the splinter lies on" {
  design = seascape()
  leading =
    laid_whole(leaded([[(100, 400), (100, 394), (150, 394), (150, 400)]]).strips, design.borders)
  mended = advise(leading, design)?.applied_to(leading, design.borders)
  expect mended?.millimeters() == 480
}
