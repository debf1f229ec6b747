import ../designs/catalog { Pattern }
import ../testing/samples { leaded, scattered }
import ../window/panes { cut_panes }
import ../window/plane { Vec, area_of, center_of, is_inside }

fn holds(pane: Pane, place: Vec) -> Bool {
  pane.triangles.any(it => is_inside(place, [it.a, it.b, it.c].map(Vec.of)))
}

test "however a pattern is cut up, each color is found where it is, and all of it is found" (
  pattern: Pattern,
  seed: Int,
) {
  set_time_limit(3m)
  picture = pattern.design().picture
  var found = List.filled(Glass.all.size, 0.0)
  for pane in cut_panes(leaded([scattered(seed, 8, 480)])) {
    coloring = Coloring.of(pane, picture)
    var areas = List.filled(Glass.all.size, 0.0)
    for stray in coloring.strays {
      middle = center_of(stray.corners)
      expect holds(pane, middle) and stray.glass != coloring.glass
      expect picture.any(patch => patch.glass == stray.glass and holds(patch.shape, middle))
      areas[Int(stray.glass)] += area_of(stray.corners)
    }

    expect areas.sum().is_near(F64(coloring.stray_area), 0.500001)
    areas[Int(coloring.glass)] = pane.area() - areas.sum()
    expect areas.all(area => area <= areas[Int(coloring.glass)] + 0.000001)
    for glass, area in areas { found[glass] += area }
  }

  for glass in Glass.all {
    painted = picture.filter(patch => patch.glass == glass).sum(patch => patch.shape.area())
    expect found[Int(glass)].is_near(painted, 0.000001)
  }
}
