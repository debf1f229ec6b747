// The glass to buy for a window's papers, on one choice of sizes.
import ./blanks { Blank }
import ./papers { Batch, Papers }
import ./sheets { Sheet, is_called_for, is_too_big, lay_out, times_laid }
import ./sizes { Sizes }
import ./templates { Template }

// The sheets to buy for one color.
pub data Purchase { batch: Batch, sheets: List<Sheet> }

// Other files can't write these, so the sheets are always those for `sizes`.
pub type Order { pub readonly sizes: Sizes, pub readonly purchases: List<Purchase> }
  claim every purchase in @purchases { is_laid_out_on(purchase, @sizes) }

// Its sheets have one blank for each template of its color, and no other.
spec fn is_laid_out_on(purchase: Purchase, sizes: Sizes) -> Bool {
  (every sheet in purchase.sheets { is_called_for(sheet, sizes) }) and every blank: Blank {
    times_laid(blank, purchase.sheets)
      == purchase.batch.templates.map(Blank.of).count(it => it == blank)
  }
}

pub fn Order.of(papers: Papers, sizes: Sizes) -> Order {
  claim result.sizes == sizes

  // Whatever the choice, it buys for just the batches that are in the cutting list.
  claim identical(result.purchases.map(it => it.batch), papers.batches)

  Order { sizes, purchases: papers.batches.map(batch => Purchase.of(batch, sizes)) }
}

fn Purchase.of(batch: Batch, sizes: Sizes) -> Purchase {
  claim identical(result.batch, batch) and is_laid_out_on(result, sizes)

  Purchase { batch, sheets: lay_out(batch.templates.map(Blank.of), sizes) }
}

pub fn Purchase.template_for(self, blank: Blank) -> Template {
  @batch.templates.first_where(it => it.number == blank.number)
    else panic("a blank of another color")
}

pub fn Order.squares(self) -> Int {
  @purchases.sum(purchase => purchase.sheets.sum(sheet => sheet.stock.squares))
}

// The numbers of the pieces that no checked size takes.
pub fn Order.too_big(self) -> List<Int> {
  blanks = @purchases.flat_map(it => it.batch.templates.map(Blank.of))
  blanks.filter(it => is_too_big(it, @sizes)).map(it => it.number).sorted()
}
