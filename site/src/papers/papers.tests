import random
import ../designs/catalog { Pattern, Subject, first_pattern }
import ../leadwork/pegging { leading_of }
import ../testing/book { mended }
import ../testing/samples { at, ring }
import ../window/grid { turn }
import ./blanks { Blank }
import ./cutter { expect_good_layout }
import ./labels { expect_clear_number }
import ./order { Order }
import ./sizes { Sizes, every_choice, only }
import ./windows { crisscrossed }

fn papers_for(pattern: Pattern) -> Papers { Papers.of(mended(pattern), pattern.design().picture) }

fn batch_of(glass: Glass, papers: Papers) -> Batch {
  papers.batches.first_where(it => it.glass == glass) else panic("there's no such color")
}

// Each piece's number, area, and blank across and down.
fn listed(batch: Batch) -> List<(Int, F64, Int, Int)> {
  batch.templates.map(it => {
    (it.number, F64(it.shape.halves) / 2.0, Int(Blank.of(it).across), Int(Blank.of(it).down))
  })
}

fn squares_for(papers: Papers) -> Int { Order.of(papers, Sizes.all()).squares() }

fn bought(batch: Batch, papers: Papers) -> Text {
  purchases = Order.of(papers, Sizes.all()).purchases.filter(it => it.batch == batch)
  purchases.flat_map(it => it.sheets).map(it => it.stock.name).join(" ")
}

test "the apprentice's Birds 1 has 12 colors, which go by their lowest numbers" {
  set_time_limit(1m)
  papers = papers_for(first_pattern)
  expect papers.lead == 6481 and frame_length == 2160 and squares_for(papers) <= 18
  expect papers.batches.map(it => it.glass) == [
    :sky, :lime, :gold, :emerald, :cobalt, :ruby, :turquoise, :amber, :teal, :umber, :violet, :plum,
  ]

  [sky, lime, ruby, plum] = [Glass.sky, :lime, :ruby, :plum].map(it => batch_of(it, papers)) else {
    panic("there are four")
  }

  expect sky.templates.map(it => it.number)
    == [1, 2, 3, 4, 9, 10, 16, 21, 24, 25, 29, 31, 35, 38, 39, 40]
  expect halves_of(sky.templates) == 2 * 128_925 and listed(sky)[0] == (1, 12_129.5, 164, 111)
  expect listed(ruby) is [(12, _, 81, 44)] and bought(ruby, papers) == "small"
  expect listed(plum) == [(43, 20_213.0, 490, 71)] and bought(plum, papers) == "half"
  expect lime.templates.size == 5 and bought(lime, papers) == "small"
}

test "a pane with a little stray color is listed once, with its whole area" {
  set_time_limit(1m)
  papers = papers_for(Pattern { subject: :fruit, number: 1 })
  expect papers.templates.size == 39 and squares_for(papers) <= 18
  expect listed(batch_of(:umber, papers)) == [(39, 25_356.0, 490, 63)]
  expect papers.batches.flat_map(listed).count(it => it.0 == 38) == 1
  expect listed(batch_of(:amber, papers)).any(it => it.0 == 38 and it.1 == 16_710.0)
}

test "the apprentice's Boats 33 has a very small piece" {
  set_time_limit(1m)
  papers = papers_for(Pattern { subject: :boats, number: 33 })
  expect papers.templates.size == 40 and squares_for(papers) <= 14

  // It has a fourth joint, which is on its long side.
  expect papers.templates[1].shape.corners == ring([(193, 0), (223, 0), (220, 12)])
  expect turn(at(220, 12), at(202, 4), at(193, 0)) == 0
  expect papers.batches.flat_map(listed).has((2, 180.0, 40, 22))
}

// The same lead in another order, with a joint halfway along each strip that can have one.
fn redrawn(leading: Leading, seed: Int) -> Leading {
  var strips = copy leading.strips, rng = random.new(seed)
  for strip in leading.strips {
    (x, y) = (strip.from.x + strip.to.x, strip.from.y + strip.to.y)
    if x % 2 != 0 or y % 2 != 0 { continue }
    middle = at(x / 2, y / 2)

    // A joint that's within a millimeter of other lead would bend it.
    if strips.count(it => it.touches(middle)) > 1 { continue }
    halves = strip.by_way_of(middle)
    if strips.any(it => halves.any(half => half.grazes(it.from) or half.grazes(it.to))) { continue }
    strips = strips.filter(it => it != strip) + halves
  }

  rng.shuffle(edit strips)
  leading_of(strips)
}

fn expect_good_papers(papers: Papers) {
  expect halves_of(papers.templates) == 2 * 288_000
  expect papers.batches.flat_map(it => it.templates).sorted_by(it => it.number) == papers.templates

  // Every choice of sizes gives the same list, on its own sheets.
  for wanted in every_choice {
    order = Order.of(papers, only(wanted))
    expect order.purchases.map(it => it.batch) == papers.batches
    for purchase in order.purchases {
      expect_good_layout(purchase.batch.templates.map(Blank.of), purchase.sheets, wanted)
    }

    // A sheet is of an unchecked size just when it has a piece that's named as too big.
    too_big = order.too_big()
    for sheet in order.purchases.flat_map(it => it.sheets) {
      expect wanted.has(sheet.stock) != sheet.blanks.any(it => too_big.has(it.blank.number))
    }
  }
}

// slow/whole-book.sh runs this on every pattern.
fn check_papers_of(pattern: Pattern) {
  (leading, picture) = (mended(pattern), pattern.design().picture)
  (papers, again) = (Papers.of(leading, picture), redrawn(leading, pattern.number))
  expect_good_papers(papers)
  for template in papers.templates { expect_clear_number(template) }
  expect again.strips.size > leading.strips.size and Papers.of(again, picture) == papers
}

test "the apprentice's windows can be cut, and have the same papers however they're drawn" {
  set_time_limit(3m)
  check_papers_of(Pattern { subject: each(Subject.all), number: each(1, 2) })
}

test "any window's pieces each have one blank, on a sheet of their color" (seed: Int) {
  set_time_limit(2m)
  expect_good_papers(Papers.of(crisscrossed(seed), first_pattern.design().picture))
}
