// The cartoon at true size, on nine pages that only show on paper.
import ../designs/sketch { Paint }
import ../papers/papers { Papers }
import ../window/grid { window_height, window_width }
import ./cartoon { Drawing }

const pages_each_way = 3

// A page has its own part of the window, and this many millimeters more on each side.
const own_width = window_width / pages_each_way
const own_height = window_height / pages_each_way
const overlap = 10
const shown_width = own_width + 2 * overlap
const shown_height = own_height + 2 * overlap

const ruler_length = 100

pub view Printout(name: Str, papers: Papers, paint: List<Paint>) {
  for row in 1..=pages_each_way {
    for column in 1..=pages_each_way {
      (left, top) = ((column - 1) * own_width, (row - 1) * own_height)
      <div class="page">
        <p class="heading"><span>{name}</span> <b>"Row {row}, column {column}"</b></p>
        <svg
          class="tile"
          width="{shown_width}mm"
          height="{shown_height}mm"
          viewBox="{left - overlap} {top - overlap} {shown_width} {shown_height}"
        >
          <LiningUp left={left} top={top}/>
          <Drawing papers={papers} paint={paint}/>
        </svg>
        <div class="foot">
          <Ruler/>
          <p>
            "Print at 100%, so that this ruler is {ruler_length} mm long. Overlap the pages until their crosses meet."
          </p>
        </div>
      </div>
    }
  }
}

// Pages that meet have the same crosses, at the corners of their own parts.
view LiningUp(left: Int, top: Int) {
  <g class="lining-up">
    <rect x={left} y={top} width={own_width} height={own_height}/>
    for x in [left, left + own_width] {
      for y in [top, top + own_height] {
        <circle cx={x} cy={y} r="5"/>
        <path d="M{x - 8} {y}h16M{x} {y - 8}v16"/>
      }
    }
  </g>
}

view Ruler() {
  <svg class="ruler" width="{ruler_length}mm" height="9mm" viewBox="0 0 {ruler_length} 9">
    <path d="M0 0H{ruler_length}"/>
    for at in 0..=ruler_length by 5 {
      <path d="M{at} 0v{if at % 10 == 0 { 4 } else { 2 }}"/>
      if at % 50 == 0 { <text x={at} y="8">"{at}"</text> }
    }
  </svg>
}
