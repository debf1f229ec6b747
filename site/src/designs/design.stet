// Turns a sketch into a design: patches of color that fit together, and the borders between them.
import ../leadwork/pegging { leading_of }
import ../window/glass { Glass }
import ../window/grid { frame_corners }
import ../window/leading { Leading }
import ../window/outline { sides_of }
import ../window/panes { Pane, cut_panes }
import ../window/picture { Patch }
import ../window/plane { Vec, clip }
import ../window/strip { Strip }
import ../window/triangle { Side }
import ./sketch { Paint, Sketch }

// Shapes that nearly meet leave specks between them. Any that's smaller than this is painted out.
const smallest_patch = 220.0

// `borders` is the lead that you'd lay if you traced every change of color.
pub data Design { title: Text, picture: List<Patch>, borders: Leading, paint: List<Paint> }

pub fn Design.of(sketch: Sketch) -> Design {
  var borders = leading_of(sketch.layers.flat_map(layer => edges_in_window(layer.shape)))
  var picture = cut_panes(borders).map(pane => Patch(sketch.glass_at(pane.middle()), pane))
  loop {
    colors = colors_by_side(picture)
    borders = borders.minus(borders.strips.filter(strip => is_within_one_color(strip, colors)))
    picture = cut_panes(borders).map(pane => Patch(color_of(pane, colors) else sketch.ground, pane))
    if not paint_out_a_speck(edit picture, colors) { break }
  }

  Design { title: sketch.title, picture, borders, paint: sketch.paint }
}

fn edges_in_window(shape: [Vec]) -> List<Strip> {
  corners = clip(shape, frame_corners.map(Vec.of)).map(corner => corner.rounded())
  sides_of(corners).filter_map(side => Strip.between(side.from, side.to))
}

// The color on the right of each side, by the side's id.
fn colors_by_side(picture: [Patch]) -> Map<Int, Glass> {
  Map.of_pairs(picture.flat_map(patch => patch.shape.edge.map(side => (side.id(), patch.glass))))
}

fn is_within_one_color(strip: Strip, colors: Map<Int, Glass>) -> Bool {
  side = Side { from: strip.from, to: strip.to }
  colors[side.id()] == colors[side.reversed().id()]
}

fn color_of(pane: Pane, colors: Map<Int, Glass>) -> Glass? {
  for side in pane.edge {
    if colors.get(side.id()) is some(glass) { return glass }
  }

  none
}

// Gives one speck the color that's beyond its longest side. Returns false if there are no specks.
fn paint_out_a_speck(edit picture: List<Patch>, colors: Map<Int, Glass>) -> Bool {
  speck = picture.find_where(patch => patch.shape.area() < smallest_patch) else return false
  inner_sides = picture[speck].shape.edge.filter(side => colors.has(side.reversed().id()))
  longest = inner_sides.max_by(side => side.from.distance_squared(side.to)) else return false
  picture[speck].glass = colors[longest.reversed().id()]
  true
}
