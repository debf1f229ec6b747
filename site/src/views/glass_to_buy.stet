// The sheets of each color, with their blanks laid out.
import ../papers/blanks { Laid }
import ../papers/papers { Batch, Papers }
import ../papers/sheets { Sheet }
import ../papers/sizes { Sizes, Stock }
import ../window/glass { Glass }
import ../window/plane { Vec }
import ./cartoon { Numeral }
import ./cutting_list { ColorHeading }
import ./svg { curve_path }

pub view GlassToBuy(papers: Papers, sizes: Sizes, picked: Int?) {
  live too_big = papers.too_big_for(sizes)

  <div role="status">
    if not @too_big.is_empty() {
      <p class="alert warning too-big">{warning_for(@too_big)}</p>
    }
  </div>
  <div class="purchases">
    for batch in papers.batches key batch.glass {
      <div class="purchase">
        <ColorHeading glass={batch.glass}>{order_for(batch)}</ColorHeading>
        <div class="sheets">
          for i, sheet in batch.sheets key i {
            <figure id={if holds(sheet, picked) { "picked-sheet" }} class={sheet.stock.name}>
              <Layout
                sheet={sheet}
                glass={batch.glass}
                papers={papers}
                picked={picked}
                picked_id="picked-blank"
              />
              <figcaption>
                {caption_for(sheet.stock)}
                if not sizes.has(sheet.stock) {
                  <strong class="warning">"Not a size that you chose"</strong>
                }
              </figcaption>
            </figure>
          }
        </div>
      </div>
    }
  </div>
}

// Only the sheet that a piece is cut from.
pub view SheetOf(number: Int, papers: Papers) {
  for batch in papers.batches key batch.glass {
    if batch.sheets.first_where(it => holds(it, number)) is some(sheet) {
      <Layout sheet={sheet} glass={batch.glass} papers={papers} picked={number}/>
    }
  }
}

fn holds(sheet: Sheet, number: Int?) -> Bool { sheet.blanks.any(it => number == it.blank.number) }

fn order_for(batch: Batch) -> Text {
  counts = Stock.all.reversed().filter_map(stock => {
    count = batch.sheets.count(sheet => sheet.stock == stock)
    if count > 0 {
      some(count.with_noun("{stock.name} sheet", "{stock.name} sheets"))
    } else {
      none
    }
  })

  counts.join(", ")
}

fn warning_for(too_big: [Int]) -> Text {
  numbers = too_big.map(it => "{it}").join(", ")
  if too_big.size == 1 {
    "Piece {numbers} is too big for the sizes that you chose, so it's on a larger sheet."
  } else {
    "Pieces {numbers} are too big for the sizes that you chose, so they're on larger sheets."
  }
}

expect warning_for([7]).starts_with("Piece 7 is too big")

fn caption_for(stock: Stock) -> Text { "{stock.label}, {stock.across} by {stock.down} mm" }

view Layout(sheet: Sheet, glass: Glass, papers: Papers, picked: Int?, picked_id: HtmlName? = none) {
  <svg
    class="layout"
    viewBox="0 0 {sheet.stock.across} {sheet.stock.down}"
    role="img"
    aria-label="{glass.label}, with {sheet.blanks.map(it => "{it.blank.number}").join(", ")}"
  >
    <rect
      class="stock"
      width={sheet.stock.across}
      height={sheet.stock.down}
      fill="hsl({glass.hue} {glass.saturation}% {55 + glass.lightness * 2 / 5}%)"
    />
    for laid in sheet.blanks key laid.blank.number {
      is_picked = picked == laid.blank.number
      <g id={if is_picked { picked_id } else { none }} class="blank" class.picked={is_picked}>
        <BlankDrawing laid={laid} papers={papers}/>
      </g>
    }
  </svg>
}

view BlankDrawing(laid: Laid, papers: Papers) {
  (piece, label) = (papers.pieces[laid.blank.number - 1], papers.labels[laid.blank.number - 1])

  <rect x={laid.left} y={laid.top} width={laid.width()} height={laid.height()}/>
  <path d="{curve_path(piece.shape.corners.map(it => laid.place_of(Vec.of(it))))}Z"/>
  <Numeral
    number={label.number}
    middle={laid.place_of(label.room.center)}
    size={label.size_on_sheet()}
  />
}
