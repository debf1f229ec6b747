import ../testing/samples { at }
import ./blanks { Length }
import ./cutter { expect_good_layout }
import ./sizes { every_choice, only }

fn laid_out(sizes: [(Length, Length)], on: [Stock] = Stock.all) -> List<Sheet> {
  blanks = List.filled_by(sizes.size, i => Blank {
    number: i + 1,
    least: at(0, 0),
    across: sizes[i].0,
    down: sizes[i].1,
  })

  sheets = lay_out(blanks, only(on))
  expect_good_layout(blanks, sheets, on)
  sheets
}

fn bought(sizes: [(Length, Length)], on: [Stock] = Stock.all) -> List<Stock> {
  laid_out(sizes, on).map(it => it.stock)
}

test "a blank gets the smallest sheet that takes it, either way round" {
  expect bought([]) == [] and bought([(305, 305)]) == [:small]
  expect bought([each((306, 305), (305, 306), (490, 71), (20, 610))]) == [:half]
  expect bought([each((306, 306), (490, 610))]) == [:large]
}

test "blanks share a sheet if they just fit, and not if they just don't" {
  expect bought([(305, 200), (105, 305)]) == [:small]
  expect bought([(305, 200), (106, 305)]) == [:small, :small]
}

test "a blank that needs a large sheet goes first, so that a longer one can share it" {
  expect bought([(490, 71), (320, 320)]) == [:large]
}

test "a blank gets the smallest checked sheet that takes it" {
  expect bought([(20, 20)], on: [:half, :large]) == [:half]
  expect bought([(20, 20)], on: [:large]) == [:large]
  expect bought([(305, 305)], on: [:small, :large]) == [:small]
  expect bought([(306, 305)], on: [:small, :large]) == [:large]
  expect bought([(305, 305), (305, 305)], on: [:half]) == [:half]
}

test "a blank that fits no checked size gets the smallest sheet that takes it, and shares it" {
  expect bought([(306, 306)], on: each([Stock.small, :half][..], [Stock.half][..])) == [:large]
  expect bought([(305, 305), (305, 305), (306, 20), (200, 200)], on: [:small])
    == [:half, :small, :small]
  expect bought([(610, 610), (490, 71), (20, 20)], on: [:small]) == [:large, :half]
}

test "which blank is the bigger doesn't depend on what's checked" {
  sheets = laid_out([(490, 71), (320, 320)], on: each(every_choice))
  expect sheets.map(sheet => sheet.blanks.map(it => it.blank.number)) == [[2, 1]]
}

test "each corner gets the biggest blank that fits, and the deeper strip is cut off first" {
  [sheet] = laid_out([(50, 50), (100, 250), (200, 120), (100, 90)]) else panic("too many sheets")
  expect sheet.blanks.map(it => (it.blank.number, it.left, it.top, it.is_turned))
    == [(2, 0, 0, false), (1, 0, 250, false), (3, 100, 0, false), (4, 100, 120, true)]
}

test "any blanks are laid out so that they can be cut" (sizes: List<(Length, Length)>) {
  for on in every_choice {
    _ = laid_out(sizes, on)
    _ = laid_out(sizes.map(((across, down)) => (across / 4 + 18, down / 4 + 18)), on)
  }
}
