// The drawing that the glass is cut from, in the window's own millimeters.
import markup
import ../designs/sketch { Paint }
import ../papers/labels { baseline, line_width, size_on_cartoon }
import ../papers/papers { Papers }
import ../window/grid { window_height, window_width }
import ../window/plane { Vec }
import ./svg { curve_path, dot_radius, line_path }

// There's white paper round the frame, whose lines are centered on the window's edges.
const border = 10
const paper_width = window_width + 2 * border
const paper_height = window_height + 2 * border
const paper_box = "{-border} {-border} {paper_width} {paper_height}"

const paint_color = "#888"
const paint_width = 0.5
const typeface = "Arial, Helvetica, sans-serif"

// Numbers are set large and then scaled down, since a browser rounds the measures of small type.
const type_size = 100.0

pub view Cartoon(papers: Papers, paint: List<Paint>, picked: Int?) {
  <svg class="whole-cartoon" viewBox={paper_box} role="img" aria-label="The cartoon">
    if papers.templates.first_where(it => picked == it.number) is some(template) {
      <path class="picked" d="{line_path(template.shape.corners)}Z"/>
    }
    <Drawing papers={papers} paint={paint}/>
  </svg>
}

pub view Drawing(papers: Papers, paint: List<Paint>) {
  <g fill="none" stroke="black" stroke-width={line_width} stroke-linejoin="round">
    <path class="painted" stroke={paint_color} stroke-width={paint_width} d={paint_path(paint)}/>
    <path class="lines" d={lines_path(papers)}/>
    <rect class="edge" width={window_width} height={window_height} stroke-linejoin="miter"/>
  </g>
  for template in papers.templates key template.number {
    <Numeral
      number={template.number}
      middle={template.room.center}
      size={size_on_cartoon(template)}
    />
  }
}

pub view Numeral(number: Int, middle: Vec, size: F64) {
  <text
    font-family={typeface}
    font-size={type_size}
    text-anchor="middle"
    transform={numeral_transform(middle, size)}
  >
    "{number}"
  </text>
}

// The same drawing as a file, which opens by itself at true size.
pub fn cartoon_file(name: Str, papers: Papers, paint: [Paint]) -> Text {
  var numbers = List<Html>()
  for template in papers.templates {
    transform = numeral_transform(template.room.center, size_on_cartoon(template))
    numbers.push("<text transform='{transform}'>{template.number}</text>")
  }

  drawing: Html = """
    <svg xmlns="http://www.w3.org/2000/svg" width="{paper_width}mm" height="{paper_height}mm" viewBox="{paper_box}">
    <title>{name}</title>
    <rect x="{-border}" y="{-border}" width="{paper_width}" height="{paper_height}" fill="white"/>
    <g fill="none" stroke="black" stroke-width="{line_width}" stroke-linecap="round" stroke-linejoin="round">
    <path stroke="{paint_color}" stroke-width="{paint_width}" d="{paint_path(paint)}"/>
    <path d="{lines_path(papers)}"/>
    <rect width="{window_width}" height="{window_height}" stroke-linejoin="miter"/>
    </g>
    <g font-family="{typeface}" font-size="{type_size}" text-anchor="middle">{numbers}</g>
    </svg>
    """
  drawing.xml()
}

fn numeral_transform(middle: Vec, size: F64) -> Text {
  (x, y) = (middle.x.round_to(2), (middle.y + baseline * size).round_to(2))
  "translate({x} {y}) scale({(size / type_size).round_to(4)})"
}

// A sound window has no lead but the edges of its pieces.
fn lines_path(papers: Papers) -> Text {
  papers.templates.map(it => "{line_path(it.shape.corners)}Z").join("")
}

fn paint_path(paint: [Paint]) -> Text {
  arc = "a{dot_radius} {dot_radius} 0 0 0"
  paths = paint.map(detail => match detail {
    :stroke(line) => curve_path(line)
    :dot(center) => {
      "{curve_path([center])}m{-dot_radius} 0{arc} {2.0 * dot_radius} 0{arc} {-2.0 * dot_radius} 0"
    }
  })

  paths.join("")
}
