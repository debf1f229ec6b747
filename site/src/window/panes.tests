import ../testing/samples { crowded, leaded }
import ./grid { Across, Down, share_a_frame_side }
import ./strip { Strip }

fn areas(leading: Leading) -> List<Int> {
  cut_panes(leading).map(pane => pane.area().to_int_clamped()).sorted()
}

test "a window with no lead is one pane" { expect areas(Leading()) == [288_000] }

test "a cross makes four panes" {
  cross = leaded([[(0, 100), (480, 100)], [(80, 0), (80, 600)]])
  expect areas(cross) == [8000, 40_000, 40_000, 200_000]
}

test "lead that stops short divides nothing" {
  expect areas(leaded([[(0, 100), (478, 100)]])) == [288_000]
}

test "a ring of lead makes an island" {
  expect areas(leaded([[(100, 100), (200, 100), (100, 300), (100, 100)]])) == [10_000, 278_000]
}

test "the panes' edges are the frame, and each strip from both sides" (
  places: [(Across, Down); 14],
) {
  for leading in [leaded([places.list()]), leaded([crowded(places)])] {
    edges = cut_panes(leading).flat_map(pane => pane.edge)
    on_frame = edges.filter(side => share_a_frame_side(side.from, side.to))
    expect on_frame.sum(side => side.from.distance(side.to)) == 2160.0
    expect edges.size - on_frame.size == 2 * leading.strips.size
    for strip in leading.strips {
      expect edges.count(side => Strip.between(side.from, side.to) == strip) == 2
    }
  }
}

test "there are as many panes as Euler's formula says" (places: [(Across, Down); 14]) {
  // Starting in a corner joins the whole scribble to the frame, which counts as a single joint.
  corner: List<(Across, Down)> = [(0, 0)]
  for leading in [leaded([corner + places.list()]), leaded([corner + crowded(places)])] {
    inner_joints = leading.joints().count((joint, _) => not joint.is_on_frame())
    expect cut_panes(leading).size == leading.strips.size - inner_joints + 1
  }
}
