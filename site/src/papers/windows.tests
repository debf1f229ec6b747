// Windows for tests to make papers from.
import ../apprentice/advice { advise }
import ../designs/catalog { Pattern, first_pattern }
import ../glazier/inspection { Piece, inspect }
import ../window/leading { Leading }
import ../window/samples { line, scattered }

// What "Trace every border" and then "Have the apprentice mend one" give.
pub fn mended(pattern: Pattern) -> Leading {
  design = pattern.design()
  var leading = design.borders
  while advise(leading, design) is some(advice) {
    leading = advice.applied_to(leading, design.borders)
  }

  leading
}

// Lines from side to side and from top to bottom, which leave no slit or hole. Several of them fan
// out from one place.
pub fn crisscrossed(seed: Int) -> Leading {
  places = scattered(seed, 4, 480)
  across = places.flat_map(((left, right)) => line([(0, left), (480, right)]))
  down = places.flat_map(((_, bottom)) => line([(places[0].0, 0), (bottom, 600)]))
  Leading.of(across + down)
}

pub fn pieces_of(leading: Leading) -> List<Piece> {
  inspect(leading, first_pattern.design().picture).pieces
}
