// A pane is cut from one sheet, so it can only be one color.
import ../window/glass { Glass }
import ../window/panes { Pane }
import ../window/picture { Patch, Scrap, scraps_under }
import ../window/plane { nearest_whole }
import ./limits { most_stray_area, most_stray_percent }

// `glass` is the color that the pane has most of, and `strays` are its parts of any other color.
// The areas are in square millimeters.
pub data Coloring { glass: Glass, strays: List<Scrap>, stray_area: Int, area: Int }

pub fn Coloring.of(pane: Pane, picture: [Patch]) -> Coloring {
  scraps = scraps_under(pane, picture)
  var areas = List.filled(Glass.all.size, 0.0)
  for scrap in scraps { areas[Int(scrap.glass)] += scrap.area }
  glass = Glass.all.max_by(choice => areas[Int(choice)]) else panic("the rack is empty")
  strays = scraps.filter(scrap => scrap.glass != glass)
  stray_area = nearest_whole(strays.sum(scrap => scrap.area))
  Coloring { glass, strays, stray_area, area: nearest_whole(pane.area()) }
}

// The stray area that this pane may have.
pub fn Coloring.allowance(self) -> Int { min(most_stray_area, @area * most_stray_percent / 100) }

pub fn Coloring.is_mixed(self) -> Bool {
  claim if @area >= 0 {
    result == (@stray_area > most_stray_area or @stray_area * 100 > @area * most_stray_percent)
  }

  @stray_area > @allowance()
}
