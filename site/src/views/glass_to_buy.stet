// The sheets of each color, with their blanks laid out.
import ../papers/blanks { Laid }
import ../papers/labels { size_on_sheet }
import ../papers/order { Order, Purchase }
import ../papers/sheets { Sheet }
import ../papers/sizes { Stock }
import ../papers/templates { Template }
import ../window/plane { Vec }
import ./cartoon { Numeral, NumeralText }
import ./cutting_list { ColorHeading }
import ./svg { curve_path }

pub view GlassToBuy(order: Order, picked: Int?) {
  live too_big = order.too_big()

  <div role="status">
    if not @too_big.is_empty() {
      <p class="alert warning too-big">{warning_for(@too_big)}</p>
    }
  </div>
  <div class="purchases">
    for purchase in order.purchases key purchase.batch.glass {
      <div class="purchase">
        <ColorHeading glass={purchase.batch.glass}>{tally_of(purchase.sheets)}</ColorHeading>
        <div class="sheets">
          for i, sheet in purchase.sheets key i {
            <figure id={if holds(sheet, picked) { "picked-sheet" }} class={sheet.stock.name}>
              <Layout sheet={sheet} purchase={purchase} picked={picked} picked_id="picked-blank"/>
              <figcaption>
                {caption_for(sheet.stock)}
                if not order.sizes.has(sheet.stock) {
                  <strong class="warning">"Not a size that you chose"</strong>
                }
              </figcaption>
            </figure>
          }
        </div>
      </div>
    }
  </div>
}

// Only the sheet that a piece is cut from.
pub view SheetOf(number: Int, order: Order) {
  for purchase in order.purchases key purchase.batch.glass {
    if purchase.sheets.first_where(it => holds(it, number)) is some(sheet) {
      <Layout sheet={sheet} purchase={purchase} picked={number}/>
    }
  }
}

fn holds(sheet: Sheet, number: Int?) -> Bool { sheet.blanks.any(it => number == it.blank.number) }

fn tally_of(sheets: [Sheet]) -> Text {
  counts = Stock.all.reversed().filter_map(stock => {
    count = sheets.count(sheet => sheet.stock == stock)
    if count > 0 {
      some(count.with_noun("{stock.name} sheet", "{stock.name} sheets"))
    } else {
      none
    }
  })

  counts.join(", ")
}

fn warning_for(too_big: [Int]) -> Text {
  numbers = too_big.map(it => "{it}").join(", ")
  if too_big.size == 1 {
    "Piece {numbers} is too big for the sizes that you chose, so it's on a larger sheet."
  } else {
    "Pieces {numbers} are too big for the sizes that you chose, so they're on larger sheets."
  }
}

expect warning_for([7]).starts_with("Piece 7 is too big")

fn caption_for(stock: Stock) -> Text { "{stock.label}, {stock.across} by {stock.down} mm" }

view Layout(sheet: Sheet, purchase: Purchase, picked: Int?, picked_id: HtmlName? = none) {
  glass = purchase.batch.glass

  <svg
    class="layout"
    viewBox="0 0 {sheet.stock.across} {sheet.stock.down}"
    role="img"
    aria-label="{glass.label}, with {sheet.blanks.map(it => "{it.blank.number}").join(", ")}"
  >
    <rect
      class="stock"
      width={sheet.stock.across}
      height={sheet.stock.down}
      fill="hsl({glass.hue} {glass.saturation}% {55 + glass.lightness * 2 / 5}%)"
    />
    for laid in sheet.blanks key laid.blank.number {
      is_picked = picked == laid.blank.number
      <g id={if is_picked { picked_id } else { none }} class="blank" class.picked={is_picked}>
        <BlankDrawing laid={laid} template={purchase.template_for(laid.blank)}/>
      </g>
    }
  </svg>
}

view BlankDrawing(laid: Laid, template: Template) {
  middle = laid.place_of(template.room.center)

  <rect x={laid.left} y={laid.top} width={laid.width()} height={laid.height()}/>
  <path d="{curve_path(template.shape.corners.map(it => laid.place_of(Vec.of(it))))}Z"/>
  <NumeralText numeral={Numeral(template.number, middle, size_on_sheet(template))}/>
}
