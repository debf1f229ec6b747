// Which sheets of one color to buy, and how its blanks are laid out on them.
import ./blanks { Blank, Laid }
import ./sizes { Sizes, Stock }

// A rectangle of a sheet.
data Part { left: Int, top: Int, right: Int, bottom: Int }

pub type Sheet { pub readonly stock: Stock, pub readonly blanks: List<Laid> }
  claim every laid in @blanks { is_within(laid, whole(@stock)) }
  claim are_apart(@blanks)
  claim comes_apart(@blanks)
  claim not @blanks.is_empty()

// It has a blank that no smaller checked sheet would take. If it isn't checked itself, then no
// checked sheet would take that blank, and nor would any smaller one.
pub spec fn is_called_for(sheet: Sheet, sizes: Sizes) -> Bool {
  any laid in sheet.blanks {
    every other: Stock {
      if could_take(other, laid.blank) {
        if sizes.has(sheet.stock) {
          not sizes.has(other) or other.squares >= sheet.stock.squares
        } else {
          not sizes.has(other) and other.squares >= sheet.stock.squares
        }
      }
    }
  }
}

spec fn could_take(stock: Stock, blank: Blank) -> Bool {
  (blank.across <= stock.across and blank.down <= stock.down)
    or (blank.down <= stock.across and blank.across <= stock.down)
}

spec fn is_within(laid: Laid, part: Part) -> Bool {
  part.left <= laid.left
    and part.top <= laid.top
    and laid.left + laid.width() <= part.right
    and laid.top + laid.height() <= part.bottom
}

spec fn are_apart(blanks: [Laid]) -> Bool {
  every j, b in blanks {
    every i in 0..j { is_left_of(blanks[i], b) or is_above(blanks[i], b) }
  }
}

spec fn is_left_of(a: Laid, b: Laid) -> Bool { a.left + a.width() <= b.left }
spec fn is_above(a: Laid, b: Laid) -> Bool { a.top + a.height() <= b.top }

// One straight cut parts the first few blanks from the rest, and each lot comes apart in turn.
spec fn comes_apart(blanks: [Laid]) -> Bool {
  blanks.size <= 1 or any cut in 1..blanks.size {
    are_parted(blanks[..cut], blanks[cut..])
      and comes_apart(blanks[..cut])
      and comes_apart(blanks[cut..])
  }
}

spec fn are_parted(first: [Laid], rest: [Laid]) -> Bool {
  (every a in first {
    every b in rest { is_left_of(a, b) }
  })
    or every a in first {
      every b in rest { is_above(a, b) }
    }
}

proof fn come_apart_together(first: [Laid], rest: [Laid]) {
  require comes_apart(first) and comes_apart(rest) and are_parted(first, rest)
  claim comes_apart(first + rest)

  spec all = first + rest
  prove identical(all[..first.size], first) and identical(all[first.size..], rest)
}

pub spec fn times_laid(blank: Blank, sheets: [Sheet]) -> Int {
  sheets.sum(sheet => sheet.blanks.count(laid => laid.blank == blank))
}

// README.md gives the rule in words.
pub fn lay_out(blanks: [Blank], sizes: Sizes) -> List<Sheet> {
  claim every blank: Blank { times_laid(blank, result) == blanks.count(it => it == blank) }
  claim every sheet in result { is_called_for(sheet, sizes) }

  // The maker is never sent for a size that the shop lacks, if the checked ones would do.
  claim if blanks.all(blank => Stock.all.any(it => sizes.has(it) and could_take(it, blank))) {
    every sheet in result { sizes.has(sheet.stock) }
  }

  var waiting = blanks.sorted_by(biggest_first), sheets = List<Sheet>()
  while waiting.first() is some(biggest) {
    invariant every blank: Blank {
      times_laid(blank, sheets) + waiting.count(it => it == blank)
        == blanks.count(it => it == blank)
    }

    stock = smallest_checked_for(biggest, sizes) else smallest_for(biggest)
    sheets.push(Sheet { stock, blanks: fill(whole(stock), edit waiting) })
  }

  sheets
}

pub fn is_too_big(blank: Blank, sizes: Sizes) -> Bool {
  claim result == not Stock.all.any(it => sizes.has(it) and could_take(it, blank))

  smallest_checked_for(blank, sizes) is none
}

fn biggest_first(blank: Blank) -> (Int, Int, Int) {
  (-smallest_for(blank).squares, -max(blank.across, blank.down), -min(blank.across, blank.down))
}

fn smallest_for(blank: Blank) -> Stock {
  if whole(:small).takes(blank) {
    :small
  } else if whole(:half).takes(blank) {
    :half
  } else {
    :large
  }
}

fn smallest_checked_for(blank: Blank, sizes: Sizes) -> Stock? {
  Stock.all.first_where(stock => sizes.has(stock) and whole(stock).takes(blank))
}

fn whole(stock: Stock) -> Part {
  Part { left: 0, top: 0, right: stock.across, bottom: stock.down }
}

// Puts the first blank that fits in the part's corner, and fills the two offcuts.
fn fill(part: Part, edit waiting: List<Blank>) -> List<Laid> {
  claim every laid in result { is_within(laid, part) }
  claim are_apart(result)
  claim comes_apart(result)
  claim every blank: Blank {
    result.count(laid => laid.blank == blank) + waiting.count(it => it == blank)
      == (old waiting).count(it => it == blank)
  }

  claim if (old waiting).first() is some(first) and part.takes(first) {
    result.size > 0 and result[0].blank == first
  }

  chosen = waiting.find_where(blank => part.takes(blank)) else return []
  laid = part.in_corner(waiting.remove(chosen))
  (next_to, beyond) = part.offcuts(laid)
  near = fill(next_to, edit waiting)
  far = fill(beyond, edit waiting)
  proof come_apart_together([laid], near)
  proof come_apart_together([laid] + near, far)
  [laid] + near + far
}

fn Part.takes(self, blank: Blank) -> Bool {
  @spare(blank.across, blank.down) >= 0 or @spare(blank.down, blank.across) >= 0
}

// How near a rectangle in the corner comes to an edge. It's negative if that doesn't fit.
fn Part.spare(self, width: Int, height: Int) -> Int {
  min(@right - @left - width, @bottom - @top - height)
}

fn Part.in_corner(self, blank: Blank) -> Laid {
  (upright, turned) = (@spare(blank.across, blank.down), @spare(blank.down, blank.across))
  Laid { blank, left: @left, top: @top, is_turned: upright < 0 or 0 <= turned < upright }
}

// The first cut takes off the deeper strip that's left, which is the second of these.
fn Part.offcuts(self, laid: Laid) -> (Part, Part) {
  (beside, below) = (Part { ..self, left: laid.right() }, Part { ..self, top: laid.bottom() })
  if @bottom - laid.bottom() >= @right - laid.right() {
    (Part { ..beside, bottom: laid.bottom() }, below)
  } else {
    (Part { ..below, right: laid.right() }, beside)
  }
}
