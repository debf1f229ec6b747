pub fn only(wanted: [Stock]) -> Sizes {
  Sizes { small: wanted.has(:small), half: wanted.has(:half), large: wanted.has(:large) }
}

pub const every_choice: List<List<Stock>> = [
  [:small, :half, :large],
  [:small, :half],
  [:small, :large],
  [:half, :large],
  [:small],
  [:half],
  [:large],
]

test "the last size stays checked, and the order of the checks makes no difference" (
  checks: List<(Stock, Bool)>,
) {
  var sizes = Sizes.all(), wanted = Stock.all.map(it => it)
  for (stock, is_checked) in checks {
    sizes.set(stock, is_checked)
    others = wanted.filter(it => it != stock)
    wanted = if is_checked or others.is_empty() { others + [stock] } else { others }
    expect sizes == only(wanted) and sizes.has_only(stock) == (wanted == [stock])
  }
}
