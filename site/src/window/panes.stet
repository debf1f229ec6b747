// Cuts the window into panes along its lead.
import ./cover {
  Spot, is_counted_fairly, is_in_window, layers, surrounds, touches, triangles_are_counted_fairly,
}
import ./grid { turn }
import ./leading { Leading }
import ./plane { Vec, center_of }
import ./triangle { Side, Triangle }
import ./triangulate { Triangulation, triangulate }

// `edge` has the sides that are lead or frame, in no particular order.
pub data Pane { triangles: List<Triangle>, edge: List<Side> }

// In square millimeters.
pub fn Pane.area(self) -> F64 { @triangles.sum(triangle => triangle.area()) }

// A place that's well inside the pane, whatever its shape.
pub fn Pane.middle(self) -> Vec {
  largest = @triangles.max_by(t => turn(t.a, t.b, t.c)) else panic("a pane has no glass")
  center_of([largest.a, largest.b, largest.c].map(Vec.of))
}

pub fn cut_panes(leading: Leading) -> List<Pane> {
  // There's one layer of glass everywhere in the window, and none outside it.
  claim every spot: Spot {
    glass_over(result, spot) == if is_in_window(spot) { 1 } else { 0 }
  }

  triangulation = triangulate(leading)
  leaded = leaded_sides(leading)
  groups = gather(triangulation.mesh.triangles, number_panes(triangulation, leaded))
  groups.map(triangles => Pane { triangles, edge: edge_of(triangles, triangulation, leaded) })
}

pub spec fn glass_over(panes: [Pane], spot: Spot) -> Int {
  panes.sum(pane => layers(pane.triangles, spot))
}

// The same rule, as the two things that must never happen.
pub proof fn no_gaps_or_overlaps(panes: [Pane], spot: Spot) {
  require glass_over(panes, spot) == 1
  claim any pane in panes {
    any triangle in pane.triangles { touches(triangle, spot) }
  }

  claim panes.count(pane => pane.triangles.any(triangle => surrounds(triangle, spot))) <= 1

  prove every pane in panes { is_counted_fairly(pane.triangles, spot) } by {
    triangles_are_counted_fairly(pane.triangles, spot)
  }
}

fn leaded_sides(leading: Leading) -> Set<Int> {
  sides = leading.strips.map(strip => Side { from: strip.from, to: strip.to })
  Set.of(sides.flat_map(side => [side.id(), side.reversed().id()]))
}

// Gives each triangle the number of its pane, by flooding outward until lead stops the flood.
fn number_panes(triangulation: Triangulation, leaded: Set<Int>) -> List<Size> {
  triangles = triangulation.mesh.triangles
  var numbers: List<Size?> = List.filled(triangles.size, none), pane_count: Size = 0
  for start in 0..triangles.size {
    if numbers[start] is not none { continue }
    var waiting: List<Size> = [start]
    while waiting.pop() is some(index) {
      if numbers[index] is not none { continue }
      numbers[index] = pane_count
      for side in triangles[index].sides() {
        if not leaded.has(side.id()) and triangulation.across(side) is some(next) {
          waiting.push(next)
        }
      }
    }

    pane_count += 1
  }

  numbers.map(number => number else panic("the flood missed a triangle"))
}

fn gather(triangles: [Triangle], numbers: [Size]) -> List<List<Triangle>> {
  claim every spot: Spot {
    result.sum(group => layers(group, spot)) == layers(triangles, spot)
  }

  var groups = List<List<Triangle>>()
  for index, triangle in triangles {
    invariant every spot: Spot {
      groups.sum(group => layers(group, spot)) == layers(triangles[..index], spot)
    }

    if numbers[index] == groups.size { groups.push([]) }
    groups[numbers[index]].push(triangle)
  }

  groups
}

fn edge_of(triangles: [Triangle], triangulation: Triangulation, leaded: Set<Int>) -> List<Side> {
  triangles.flat_map(triangle => {
    triangle.sides().filter(side => leaded.has(side.id()) or triangulation.across(side) is none)
  })
}
