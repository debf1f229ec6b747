// Cuts the window into panes along its lead.
import ./cover {
  Spot, is_counted_fairly, is_in_window, layers, surrounds, touches, triangles_are_counted_fairly,
}
import ./doors { are_the_doors, doors_between, has_sides_of, leaded_sides }
import ./flood { is_even_across, number_panes }
import ./grid { share_a_frame_side, turn }
import ./leading { Leading }
import ./parting {
  any_has_side, is_lead, is_lead_or_frame, is_one_piece, lifts_out, stops_only_at_lead,
}
import ./plane { Vec, center_of }
import ./triangle { Side, Triangle, halves_in }
import ./triangulate { triangulate }

// `edge` has the sides that are lead or frame, in no particular order.
pub data Pane { triangles: List<Triangle>, edge: List<Side> }

// In square millimeters.
pub fn Pane.area(self) -> F64 { @triangles.sum(triangle => triangle.area()) }

pub fn Pane.halves(self) -> Int {
  claim result == halves_in(@triangles)

  @triangles.sum(t => turn(t.a, t.b, t.c))
}

// A place that's well inside the pane, whatever its shape.
pub fn Pane.middle(self) -> Vec {
  largest = @triangles.max_by(t => turn(t.a, t.b, t.c)) else panic("a pane has no glass")
  center_of([largest.a, largest.b, largest.c].map(Vec.of))
}

pub fn cut_panes(leading: Leading) -> List<Pane> {
  // There's one layer of glass everywhere in the window, and none outside it.
  claim every spot: Spot {
    glass_over(result, spot) == if is_in_window(spot) { 1 } else { 0 }
  }

  claim result.sum(pane => halves_in(pane.triangles)) == 2 * 288_000

  // The panes part just where the lead is, and no lead runs through a triangle.
  spec glass = result.flat_map(pane => pane.triangles)
  claim every pane in result { stops_only_at_lead(pane.triangles, leading) }
  claim every pane in result { is_one_piece(pane.triangles, glass, leading) }
  claim every side: Side {
    if is_lead(side, leading) { any_has_side(glass, side) }
  }

  claim every pane in result { is_edge_of(pane.edge, pane.triangles, leading) }

  triangulation = triangulate(leading)
  (triangles, leaded) = (triangulation.mesh.triangles, leaded_sides(leading, triangulation))
  groups = sheets_of(triangles, doors_between(triangulation, leaded, leading), leading)
  panes = groups.map(group => Pane { triangles: group, edge: edge_of(group, leaded, leading) })
  spec all = panes.flat_map(pane => pane.triangles)
  prove every i, group in groups {
    panes[i].triangles == group and every triangle in group { all.has(triangle) }
  }

  prove every triangle in triangles { all.has(triangle) }
  panes
}

pub spec fn glass_over(panes: [Pane], spot: Spot) -> Int {
  panes.sum(pane => layers(pane.triangles, spot))
}

// The same rule, as the two things that must never happen.
pub proof fn no_gaps_or_overlaps(panes: [Pane], spot: Spot) {
  require glass_over(panes, spot) == 1
  claim any pane in panes {
    any triangle in pane.triangles { touches(triangle, spot) }
  }

  claim panes.count(pane => pane.triangles.any(triangle => surrounds(triangle, spot))) <= 1

  prove every pane in panes { is_counted_fairly(pane.triangles, spot) } by {
    triangles_are_counted_fairly(pane.triangles, spot)
  }
}

fn sheets_of(triangles: [Triangle], doors: [List<Size>], leading: Leading) -> List<List<Triangle>> {
  proved require are_the_doors(doors, triangles, leading)
  claim every spot: Spot {
    result.sum(group => layers(group, spot)) == layers(triangles, spot)
  }

  claim result.sum(group => halves_in(group)) == halves_in(triangles)
  claim every triangle in triangles {
    any group in result { group.has(triangle) }
  }

  claim every group in result { stops_only_at_lead(group, leading) }
  claim every group in result { is_one_piece(group, triangles, leading) }

  numbers = number_panes(doors)
  prove every lifted: List<Triangle> {
    if lifts_out(lifted, triangles, leading) {
      every i, here in triangles {
        every j, there in triangles {
          numbers[i] != numbers[j] or lifted.has(here) == lifted.has(there)
        }
      }
    }
  } by {
    spec marks: List<Size> = triangles.map(it => if lifted.has(it) { Size(1) } else { Size(0) })
    prove is_even_across(doors, marks)
    prove every i in 0..doors.size {
      every j in 0..doors.size { numbers[i] != numbers[j] or marks[i] == marks[j] }
    }
  }

  gather(triangles, numbers)
}

fn gather(triangles: [Triangle], numbers: [Size]) -> List<List<Triangle>> {
  claim every spot: Spot {
    result.sum(group => layers(group, spot)) == layers(triangles, spot)
  }

  claim result.sum(group => halves_in(group)) == halves_in(triangles)
  claim is_gathered(result, triangles, numbers)

  var groups = List<List<Triangle>>()
  for index, triangle in triangles {
    invariant every spot: Spot {
      groups.sum(group => layers(group, spot)) == layers(triangles[..index], spot)
    }

    invariant groups.sum(group => halves_in(group)) == halves_in(triangles[..index])

    if numbers[index] == groups.size { groups.push([]) }
    groups[numbers[index]].push(triangle)
  }

  groups
}

spec fn is_gathered(groups: [List<Triangle>], triangles: [Triangle], numbers: [Size]) -> Bool {
  triangles.size <= numbers.size
    and (every i, triangle in triangles {
      numbers[i] < groups.size and groups[numbers[i]].has(triangle)
    })
    and every number, group in groups {
      every member in group {
        any i, triangle in triangles { triangle == member and numbers[i] == number }
      }
    }
}

fn edge_of(triangles: [Triangle], leaded: Set<Int>, leading: Leading) -> List<Side> {
  proved require has_sides_of(leading, leaded)
  claim is_edge_of(result, triangles, leading)

  triangles.flat_map(triangle => {
    triangle.sides().filter(side => leaded.has(side.id()) or share_a_frame_side(side.from, side.to))
  })
}

pub spec fn is_edge_of(edge: [Side], triangles: [Triangle], leading: Leading) -> Bool {
  every side: Side {
    edge.has(side) == (any_has_side(triangles, side) and is_lead_or_frame(side, leading))
  }
}
