// Windows for tests to make papers from.
import ../designs/catalog { first_pattern }
import ../glazier/inspection { Piece, inspect }
import ../leadwork/pegging { leading_of }
import ../testing/samples { line, scattered }
import ../window/leading { Leading }

// Lines from side to side and from top to bottom, which leave no slit or hole. Several of them fan
// out from one place.
pub fn crisscrossed(seed: Int) -> Leading {
  places = scattered(seed, 4, 480)
  across = places.flat_map(((left, right)) => line([(0, left), (480, right)]))
  down = places.flat_map(((_, bottom)) => line([(places[0].0, 0), (bottom, 600)]))
  leading_of(across + down)
}

pub fn pieces_of(leading: Leading) -> List<Piece> {
  inspect(leading, first_pattern.design().picture).pieces
}
