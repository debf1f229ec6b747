// The drawing that the glass is cut from, in the window's own millimeters.
import markup
import ../designs/sketch { Paint }
import ../papers/labels { baseline, line_width, size_on_cartoon }
import ../papers/papers { Papers }
import ../window/grid { window_height, window_width }
import ../window/plane { Vec }
import ./svg { curve_path, dot_radius, line_path }

// There's white paper round the frame, whose lines are centered on the window's edges.
const border = 10
const paper_width = window_width + 2 * border
const paper_height = window_height + 2 * border
const paper_box = "{-border} {-border} {paper_width} {paper_height}"

const typeface = "Arial, Helvetica, sans-serif"

// Numbers are set large and then scaled down, since a browser rounds the measures of small type.
const type_size = 100.0

// A page can't write a view to a file. So the drawing is described here, as strokes and numerals,
// and `Drawing` and `cartoon_file` only spell those out as SVG.
data Pen { color: Literal, width: F64 }

// A stroke is in the lead's pen, unless it has its own.
type Stroke = path(name: Literal, lines: Text, pen: Pen?) | mitered_box(width: Int, height: Int)

const lead_pen = Pen { color: "black", width: F64(line_width) }
const paint_pen = Pen { color: "#888", width: 0.5 }

fn strokes_of(papers: Papers, paint: [Paint]) -> List<Stroke> {
  [
    :path("painted", paint_path(paint), paint_pen),
    :path("lines", lines_path(papers), none),
    :mitered_box(window_width, window_height),
  ]
}

pub data Numeral { key number: Int, transform: Text }

pub fn Numeral.new(number: Int, middle: Vec, size: F64) -> Numeral {
  (x, y) = (middle.x.round_to(2), (middle.y + baseline * size).round_to(2))
  Numeral { number, transform: "translate({x} {y}) scale({(size / type_size).round_to(4)})" }
}

fn numerals_of(papers: Papers) -> List<Numeral> {
  papers.templates.map(it => Numeral(it.number, it.room.center, size_on_cartoon(it)))
}

pub view Cartoon(papers: Papers, paint: List<Paint>, picked: Int?) {
  <svg class="whole-cartoon" viewBox={paper_box} role="img" aria-label="The cartoon">
    if papers.templates.first_where(it => picked == it.number) is some(template) {
      <path class="picked" d="{line_path(template.shape.corners)}Z"/>
    }
    <Drawing papers={papers} paint={paint}/>
  </svg>
}

pub view Drawing(papers: Papers, paint: List<Paint>) {
  <g fill="none" stroke={lead_pen.color} stroke-width={lead_pen.width} stroke-linejoin="round">
    for i, stroke in strokes_of(papers, paint) key i {
      match stroke {
        :path(name, lines, pen) => <path
          class={name}
          stroke={pen?.color}
          stroke-width={pen?.width}
          d={lines}
        />
        :mitered_box(width, height) => <rect
          class="edge"
          width={width}
          height={height}
          stroke-linejoin="miter"
        />
      }
    }
  </g>
  for numeral in numerals_of(papers) { <NumeralText numeral={numeral}/> }
}

pub view NumeralText(numeral: Numeral) {
  <text
    font-family={typeface}
    font-size={type_size}
    text-anchor="middle"
    transform={numeral.transform}
  >
    "{numeral.number}"
  </text>
}

// The same drawing as a file, which opens by itself at true size.
pub fn cartoon_file(name: Str, papers: Papers, paint: [Paint]) -> Text {
  strokes = strokes_of(papers, paint).map(Stroke.written)
  numerals = numerals_of(papers).map(Numeral.written)
  drawing: Html = """
    <svg xmlns="http://www.w3.org/2000/svg" width="{paper_width}mm" height="{paper_height}mm" viewBox="{paper_box}">
    <title>{name}</title>
    <rect x="{-border}" y="{-border}" width="{paper_width}" height="{paper_height}" fill="white"/>
    <g fill="none" stroke="{lead_pen.color}" stroke-width="{lead_pen.width}" stroke-linecap="round" stroke-linejoin="round">
    {strokes}</g>
    <g font-family="{typeface}" font-size="{type_size}" text-anchor="middle">{numerals}</g>
    </svg>
    """
  drawing.xml()
}

fn Stroke.written(self) -> Html {
  match self {
    :path(_, lines, pen) =>
      "<path stroke=\"{pen?.color}\" stroke-width=\"{pen?.width}\" d=\"{lines}\"/>\n"
    :mitered_box(width, height) =>
      "<rect width=\"{width}\" height=\"{height}\" stroke-linejoin=\"miter\"/>\n"
  }
}

fn Numeral.written(self) -> Html { "<text transform='{@transform}'>{@number}</text>" }

// A sound window has no lead but the edges of its pieces.
fn lines_path(papers: Papers) -> Text {
  papers.templates.map(it => "{line_path(it.shape.corners)}Z").join("")
}

fn paint_path(paint: [Paint]) -> Text {
  arc = "a{dot_radius} {dot_radius} 0 0 0"
  paths = paint.map(detail => match detail {
    :stroke(line) => curve_path(line)
    :dot(center) => {
      "{curve_path([center])}m{-dot_radius} 0{arc} {2.0 * dot_radius} 0{arc} {-2.0 * dot_radius} 0"
    }
  })

  paths.join("")
}
