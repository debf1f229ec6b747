import ../testing/samples { leaded }
import ../window/grid { Across, Down }

// Sky above a level horizon at y = 400, and sea below it.
fn seascape() -> List<Patch> {
  cut_panes(leaded([[(0, 400), (480, 400)]])).map(pane => {
    Patch(if pane.area() > 100_000.0 { :sky } else { :teal }, pane)
  })
}

fn inspected(lines: [List<(Across, Down)>]) -> Inspection { inspect(leaded(lines), seascape()) }

// The main color, stray area and allowance of each mixed pane.
fn mixtures(lines: [List<(Across, Down)>]) -> List<(Glass, Int, Int)> {
  inspected(lines).pieces.flat_map(piece => piece.flaws).filter_map(flaw => {
    :mixed(coloring) = flaw else return none
    (coloring.glass, coloring.stray_area, coloring.allowance())
  })
}

test "a window with no lead is one mixed pane" { expect mixtures([]) == [(:sky, 96_000, 400)] }

test "leading a level horizon gives good panes, but the window folds" {
  inspection = inspected([[(0, 400), (480, 400)]])
  expect not inspection.pieces.any(piece => piece.is_rejected())
  expect inspection.seams.size == 1 and not inspection.is_sound()
}

test "a kink in the horizon may take in as much sea as the limit, and no more" {
  expect inspected([[(0, 400), (200, 400), (240, 410), (280, 400), (480, 400)]]).is_sound()
  expect mixtures([[(0, 400), (200, 400), (240, 410), (281, 400), (480, 400)]])
    == [(:sky, 405, 400)]
}

test "a small pane is allowed only a tenth of its area" {
  expect mixtures([[(0, 370), (20, 370), (20, 410), (0, 410)]]).has((:sky, 200, 80))
  expect mixtures([[(0, 364), (20, 364), (20, 404), (0, 404)]]) == [(:sky, 95_920, 400)]
}

test "the colors under each pane add up to its area" (places: [(Across, Down); 8]) {
  var sea = 0, rounding = 0
  for pane in cut_panes(leaded([places.list()])) {
    coloring = Coloring.of(pane, seascape())
    sea += if coloring.glass == :teal {
      coloring.area - coloring.stray_area
    } else {
      coloring.stray_area
    }

    rounding += 1
  }

  expect (sea - 96_000).abs() <= rounding
}
