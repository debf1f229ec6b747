// Which triangles of the mesh open onto each other, with no lead between them.
import ./flood { are_two_way }
import ./leading { Leading }
import ./parting { any_has_side, has_side, is_lead, is_lead_or_frame, is_one_sheet }
import ./strip { joins }
import ./triangle { Side, Triangle }
import ./triangulate { Triangulation }

// The ids of both sides of each strip. This checks that the mesh has them.
pub fn leaded_sides(leading: Leading, triangulation: Triangulation) -> Set<Int> {
  claim has_sides_of(leading, result)
  claim every side: Side {
    if result.has(side.id()) { any_has_side(triangulation.mesh.triangles, side) }
  }

  var ids = Set<Int>()
  for at, strip in leading.strips {
    invariant every side: Side {
      ids.has(side.id()) == any done in leading.strips[..at] { joins(done, side.from, side.to) }
    }

    invariant every side: Side {
      if ids.has(side.id()) { any_has_side(triangulation.mesh.triangles, side) }
    }

    (front, back) =
      (Side { from: strip.from, to: strip.to }, Side { from: strip.to, to: strip.from })
    if triangulation.beyond(front) is none or triangulation.beyond(back) is none {
      panic("lead lies along the frame")
    }

    ids.add(front.id())
    ids.add(back.id())
  }

  ids
}

pub spec fn has_sides_of(leading: Leading, ids: Set<Int>) -> Bool {
  every side: Side { ids.has(side.id()) == is_lead(side, leading) }
}

pub fn doors_between(
  triangulation: Triangulation,
  leaded: Set<Int>,
  leading: Leading,
) -> List<List<Size>> {
  proved require has_sides_of(leading, leaded)
  claim are_the_doors(result, triangulation.mesh.triangles, leading)

  doors = triangulation.mesh.triangles.map(it => doors_of(it, triangulation, leaded, leading))
  for index, exits in doors {
    invariant every i in 0..index {
      every next in doors[i] { next < doors.size and doors[next].has(i) }
    }

    if not exits.all(next => doors[next].has(index)) { panic("two triangles have the same side") }
  }

  doors
}

fn doors_of(
  triangle: Triangle,
  triangulation: Triangulation,
  leaded: Set<Int>,
  leading: Leading,
) -> List<Size> {
  proved require has_sides_of(leading, leaded)
  claim are_doors_of(triangle, result, triangulation.mesh.triangles, leading)

  triangle.sides()
    .filter_map(side => if leaded.has(side.id()) { none } else { triangulation.beyond(side) })
}

pub spec fn are_the_doors(doors: [List<Size>], glass: [Triangle], leading: Leading) -> Bool {
  doors.size == glass.size
    and are_two_way(doors)
    and every i, triangle in glass { are_doors_of(triangle, doors[i], glass, leading) }
}

pub spec fn are_doors_of(
  triangle: Triangle,
  doors: [Size],
  glass: [Triangle],
  leading: Leading,
) -> Bool {
  (every next in doors {
    next < glass.size and is_one_sheet(triangle, glass[next], leading)
  })
    and every side: Side {
      if has_side(triangle, side) and not is_lead_or_frame(side, leading) {
        any next in doors { has_side(glass[next], side.reversed()) }
      }
    }
}
