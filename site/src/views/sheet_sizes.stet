// A checkbox for each size of sheet.
import ../papers/sizes { Sizes, Stock }

pub view SheetSizes(sizes: Sizes, on.check: (Stock, Bool)) {
  <fieldset>
    <legend class="sr-only">"Sizes to buy"</legend>
    for stock in Stock.all {
      <label>
        <input
          type="checkbox"
          checked={sizes.has(stock)}
          disabled={sizes.has_only(stock)}
          on.change={on.check((stock, checked))}
        />
        "{stock.label} " <small>"{stock.across} by {stock.down} mm"</small>
      </label>
    }
  </fieldset>
}
