import ../designs/catalog { first_pattern }
import ../testing/book { mended }
import ../testing/samples { at, leaded, ring }
import ../window/leading { Leading }
import ../window/plane { Vec, area_of }
import ./windows { crisscrossed, pieces_of }

fn corners_in(leading: Leading) -> List<List<Point>> {
  templates_of(pieces_of(leading)).map(it => it.shape.corners)
}

test "pieces go by their highest points, top first and then left first" {
  expect corners_in(leaded([[(0, 300), (200, 100), (480, 100)], [(200, 100), (200, 0)]])) == [
    ring([(0, 0), (200, 0), (200, 100), (0, 300)]),
    ring([(200, 0), (480, 0), (480, 100), (200, 100)]),
    ring([(200, 100), (480, 100), (480, 600), (0, 600), (0, 300)]),
  ]
}

test "pieces that share their highest point go from left to right below it" {
  // The third reaches farther left than the second, lower down, and the last has a level top.
  lead = leaded([
    [(240, 0), (100, 100), (100, 200), (200, 200), (240, 0)],
    [(100, 200), (0, 300)],
    [(240, 0), (480, 599)],
    [(240, 0), (479, 600)],
  ])

  lefts = corners_in(lead).map(corners => corners[corners.size - 1])
  expect lefts[..3] == ring([(0, 300), (100, 100), (200, 200)]) and lefts.last() == at(480, 599)
}

test "a joint in the middle of a straight line makes no difference" {
  whole = leaded([[(0, 100), (480, 340)]])
  in_parts = leaded([[(480, 340), (240, 220)], [(0, 100), (100, 150), (240, 220)]])
  expect in_parts.strips.size == 3
  expect templates_of(pieces_of(in_parts)) == templates_of(pieces_of(whole))
}

test "the apprentice's Birds 1 has 43 pieces, and three of them share a highest point" {
  set_time_limit(1m)
  shapes = templates_of(pieces_of(mended(first_pattern))).map(it => it.shape)
  expect shapes.size == 43 and shapes[0].corners[0] == at(0, 0) and shapes[0].halves == 24_259
  expect shapes[20..23].map(it => (it.corners[0], it.glass, it.halves))
    == [(at(410, 276), :sky, 8433), (at(410, 276), :emerald, 3474), (at(410, 276), :lime, 3483)]
}

// This goes by the rule in README.md, and looks just below the highest point to settle a tie.
fn place_in_order(rim: [Point]) -> (Int, Int, F64) {
  y = rim.map(it => it.y).sorted()[0]
  x = rim.filter(it => it.y == y).map(it => it.x).sorted()[0]
  var crossings = List<F64>()
  for i, a in rim {
    b = rim[(i + 1) % rim.size]
    if (a.y == y) != (b.y == y) {
      crossings.push(F64(a.x) + F64(b.x - a.x) * (F64(y - a.y) + 0.0001) / F64(b.y - a.y))
    }
  }

  (y, x, crossings.min() else panic("a pane has no depth"))
}

test "any window's pieces are in order, with the areas of their outlines" (seed: Int) {
  set_time_limit(2m)
  shapes = templates_of(pieces_of(crisscrossed(seed))).map(it => it.shape)
  for i, shape in shapes {
    expect F64(shape.halves) == 2.0 * area_of(shape.corners.map(Vec.of))
    if i > 0 {
      expect place_in_order(shapes[i - 1].corners) < place_in_order(shape.corners)
    }
  }

  expect shapes.sum(it => it.halves) == 2 * 288_000
}
