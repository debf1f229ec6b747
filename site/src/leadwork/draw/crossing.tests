// However new lead meets old lead, it leaves that within 3 mm of where it was.
// slow/whole-book.sh tries the fans on every pattern.
import ../../designs/catalog { Pattern }
import ../../testing/book { pattern_named, rng_for }
import ../../testing/samples { in_a_band, line }
import ../../window/grid { Across, Down }
import ../../window/leading { Leading }
import ./drawing { drawn }
import ./drift { has_stayed }
import ./remainder { are_covered }

// Laying nothing would move nothing, so a line has to be laid unless it's there already.
fn drawn_across(ends: [(Across, Down)], before: Leading, borders: Leading) -> Leading {
  after = drawn(line(ends), before, borders)
  expect has_stayed(before.strips, after.strips)
  expect not after.is_same_as(before) or are_covered(line(ends), before)
  after
}

// Each fan is five lines from side to side, which cross one another at under 12°.
fn draw_fans_on(pattern: Pattern, count: Int) {
  borders = pattern.design().borders
  var rng = rng_for(pattern)
  for _ in 0..count {
    (start, end, is_upright) = (rng.between(50, 430), rng.between(50, 430), rng.chance(0.5))
    var leading = borders
    for _ in 0..5 {
      (from, to) = (start + rng.between(-25, 25), end + rng.between(-25, 25))
      ends: List<(Across, Down)> = if is_upright {
        [(from, 0), (to, 600)]
      } else {
        [(0, from), (480, to)]
      }

      leading = drawn_across(ends, leading, borders)
    }
  }
}

test "no line of a narrow fan moves the others, or the borders" {
  set_time_limit(3m)
  id = each("birds-14", "birds-24", "birds-36", "fruit-59", "boats-2", "boats-94")
  draw_fans_on(pattern_named(id), 20)
}

test "no line of a scribble moves the others, even in a narrow band" (places: [(Across, Down); 9]) {
  for scribble in [places.list(), in_a_band(places)] {
    var leading = Leading()
    for i in 1..scribble.size {
      after = drawn(line(scribble[i - 1..i + 1]), leading, Leading())
      expect has_stayed(leading.strips, after.strips)
      leading = after
    }
  }
}

test "old lead that a line's own joints would drag is pegged down, and the line is still laid" {
  places: List<(Across, Down)> = [
    (11, 8), (1, 5), (11, 3), (9, 6), (8, 5), (0, 7), (1, 6), (5, 0), (9, 7),
  ]
  var leading = Leading()
  for i in 1..places.size {
    leading = drawn_across(places[i - 1..i + 1], leading, Leading())
  }
}
