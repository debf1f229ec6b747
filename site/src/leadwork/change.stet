// What one use of a tool does to the lead, whether the player or the apprentice is holding it.
import ../window/grid { Point }
import ../window/leading { Leading }
import ../window/strip { Strip }
import ./bending { bend }
import ./draw/drawing { drawn }
import ./trace/tracing { traced }

pub type Change =
  | trace(List<Strip>)
  | draw(List<Strip>)
  | lift(List<Strip>)
  | bend(grip: Point, to: Point)

pub fn Change.applied_to(self, leading: Leading, borders: Leading) -> Leading {
  match self {
    :trace(strips) => traced(strips, copy leading, borders)
    :draw(strips) => drawn(strips, leading, borders)
    :lift(strips) => leading.minus(strips)
    :bend(grip, to) => bend(leading, grip, to)
  }
}
