import ../testing/samples { crowded, leaded, scattered }
import ./grid { Across, Down }
import ./leading { Leading }
import ./panes { cut_panes }

fn largest(leading: Leading) -> Outline {
  Outline.of(cut_panes(leading).max_by(pane => pane.area()) else panic("there's always a pane"))
}

test "a ring of lead is a hole in the pane round it, even if it touches the rim" {
  expect largest(leaded([[(50, 50), (90, 50), (70, 90), (50, 50)]])).holes.size == 1
  expect largest(leaded([[(0, 50), (90, 50), (70, 90), (0, 50)]])).holes.size == 1
}

test "one tie to an island is a slit, and a second tie mends both" {
  island: List<(Across, Down)> = [(0, 50), (50, 50), (90, 50), (70, 90), (50, 50)]
  tied_once = largest(leaded([island]))
  expect (tied_once.slits.size, tied_once.holes.size) == (1, 1)
  tied_twice = largest(leaded([island, [(90, 50), (90, 0)]]))
  expect (tied_twice.slits.size, tied_twice.holes.size) == (0, 0)
}

fn signed_area(ring: [Point]) -> F64 {
  F64(sides_of(ring).sum(side => side.from.x * side.to.y - side.to.x * side.from.y)) / 2.0
}

test "an outline encloses just its pane's area" (places: [(Across, Down); 14]) {
  for pane in cut_panes(leaded([places.list()])) + cut_panes(leaded([crowded(places)])) {
    outline = Outline.of(pane)
    expect signed_area(outline.rim) + outline.holes.sum(hole => signed_area(hole)) == pane.area()
  }
}

test "an outline has each side of its pane's edge once, and its rim never touches itself" (
  seed: Int,
) {
  for pane in cut_panes(leaded([scattered(seed, 14, each(12, 480))])) {
    Outline { rim, holes, slits } = Outline.of(pane)
    sides =
      sides_of(rim) + holes.flat_map(hole => sides_of(hole)) + slits + slits.map(Side.reversed)
    expect sides.sorted_by(Side.id) == pane.edge.sorted_by(Side.id)
    expect Set.of(rim).size == rim.size
  }
}
