import ../testing/samples { leaded, scattered }
import ../window/grid { Across, Down }
import ../window/leading { Leading }
import ../window/panes { cut_panes }
import ../window/picture { Patch }
import ./inspection { inspect }

fn is_on_pane(place: Vec, piece: Piece) -> Bool {
  piece.pane.triangles.any(triangle => {
    triangle.sides().all(side => place.offset(Vec.of(side.from), Vec.of(side.to)) > -0.001)
  })
}

fn expect_true_cracks(leading: Leading) {
  plain = cut_panes(Leading()).map(pane => Patch(:sky, pane))
  for piece in inspect(leading, plain).pieces {
    cracks = cracks_in(piece)
    expect cracks.size == piece.flaws.size
    for crack in cracks {
      (start, end) = (crack[0], crack[crack.size - 1])
      for step in 0..=20 {
        expect is_on_pane(start.toward(end, F64(step) / 20.0), piece)
      }
    }
  }
}

test "each flaw cracks its own pane, and no other" (seed: Int) {
  set_time_limit(2m)
  expect_true_cracks(leaded([scattered(seed, 7, 120)]))

  // On a coarse grid, islands and slits often touch each other and the frame.
  corners: List<(Across, Down)> = scattered(seed, 9, 6).map(((x, y)) => (x * 80, y * 100))
  expect_true_cracks(leaded(corners.chunks(3).map(it => it.list() + [it[0]])))
  expect_true_cracks(leaded([corners[..3].list() + [corners[0]], corners[3..5].list()]))
}

test "a neck's crack stops at an island that's in its way" {
  expect_true_cracks(leaded([scattered(each(942, 10879), 7, 120)]))
}
