import ../window/samples { at }
import ./blanks { Length }
import ./cutter { expect_good_layout }

fn laid_out(sizes: [(Length, Length)]) -> List<Sheet> {
  blanks = List.filled_by(sizes.size, i => Blank {
    number: i + 1,
    least: at(0, 0),
    across: sizes[i].0,
    down: sizes[i].1,
  })

  sheets = lay_out(blanks)
  expect_good_layout(blanks, sheets)
  sheets
}

fn bought(sizes: [(Length, Length)]) -> List<Stock> { laid_out(sizes).map(it => it.stock) }

test "a blank gets the smallest sheet that takes it, either way round" {
  expect bought([]) == [] and bought([(305, 305)]) == [:small]
  expect bought([each((306, 305), (305, 306), (490, 71), (20, 610))]) == [:half]
  expect bought([each((306, 306), (490, 610))]) == [:large]
}

test "blanks share a sheet if they just fit, and not if they just don't" {
  expect bought([(305, 200), (105, 305)]) == [:small]
  expect bought([(305, 200), (106, 305)]) == [:small, :small]
}

test "a blank that needs a large sheet goes first, so that a longer one can share it" {
  expect bought([(490, 71), (320, 320)]) == [:large]
}

test "each corner gets the biggest blank that fits, and the deeper strip is cut off first" {
  [sheet] = laid_out([(50, 50), (100, 250), (200, 120), (100, 90)]) else panic("too many sheets")
  expect sheet.blanks.map(it => (it.blank.number, it.left, it.top, it.is_turned))
    == [(2, 0, 0, false), (1, 0, 250, false), (3, 100, 0, false), (4, 100, 120, true)]
}

test "any blanks are laid out so that they can be cut" (sizes: List<(Length, Length)>) {
  _ = laid_out(sizes)
  _ = laid_out(sizes.map(((across, down)) => (across / 4 + 18, down / 4 + 18)))
}
