// The sizes of sheet that there are, and which of them the maker would like to buy.
import json { Json }

// These go from small to large.
pub table Stock | label: Str | across: Int | down: Int | squares: Int {
  small         | "Small"    | 305         | 305       | 1
  half          | "Half"     | 305         | 610       | 2
  large         | "Large"    | 610         | 610       | 4
}

// The sizes that are checked. It has no order, so the same boxes are always the same choice.
pub type Sizes { small: Bool, half: Bool, large: Bool }
  claim @small or @half or @large

pub Sizes is Json

pub fn Sizes.all() -> Sizes {
  claim every stock: Stock { result.has(stock) }

  Sizes { small: true, half: true, large: true }
}

pub fn Sizes.has(self, stock: Stock) -> Bool {
  match stock {
    :small => @small
    :half => @half
    :large => @large
  }
}

pub fn Sizes.has_only(self, stock: Stock) -> Bool { Stock.all.all(it => @has(it) == (it == stock)) }

// Checks or unchecks one size, but leaves the last one checked.
pub fn Sizes.set(edit self, stock: Stock, is_checked: Bool) {
  spec is_last = every other: Stock { other == stock or not (old self).has(other) }
  claim @has(stock) == (is_checked or is_last)
  claim every other: Stock { other == stock or @has(other) == (old self).has(other) }

  if @has_only(stock) { return }
  match stock {
    :small => @small = is_checked
    :half => @half = is_checked
    :large => @large = is_checked
  }
}

// The browser keeps the choice as JSON.
pub proof fn survives_storage(sizes: Sizes) {
  claim json.try_decode<Sizes>(json.encode(sizes)) == some(sizes)
}
