// The outlines that designs are drawn from, as lists of corners.
import ../window/plane { Vec }

const curve_step = 13.0

// Straight edges get corners too, so that the lead on them can be kinked without moving all of it.
const line_step = 32.0

// Where a drawing goes in the window. It's scaled, then turned clockwise, and then moved.
pub data Pose { at: Vec, scale: F64 = 1.0, degrees: F64 = 0.0 }

pub fn Pose.place(self, local: Vec) -> Vec {
  (across, down) = (Vec.heading(@degrees), Vec.heading(@degrees + 90.0))
  @at.plus(across.times(local.x * @scale)).plus(down.times(local.y * @scale))
}

// Follows a path in SVG's notation, of which this knows M, L, Q and C.
pub fn Pose.path(self, commands: Str) -> List<Vec> {
  var corners = List<Vec>()
  for command in commands.words().list().split_where(word => word.to_float() is none) {
    numbers = command.filter_map(word => word.to_float())
    places = List.filled_by(numbers.size / 2, i => @place(Vec(numbers[2 * i], numbers[2 * i + 1])))
    corners.append(
      if corners.is_empty() { places } else { bezier(corners.last_items(1).list() + places) }
    )
  }

  corners
}

// A path in the window's own coordinates.
pub fn path(commands: Str) -> List<Vec> { Pose { at: Vec(0.0, 0.0) }.path(commands) }

pub fn disc(center: Vec, radius: F64) -> List<Vec> {
  count = max(14, (6.3 * radius / curve_step).to_int_clamped())
  List.filled_by(count, i => center.plus(Vec.heading(360.0 * F64(i) / F64(count)).times(radius)))
}

// The corners of a Bézier curve of any degree, apart from the one that it starts at.
fn bezier(controls: [Vec]) -> List<Vec> {
  var reach = 0.0
  for i in 1..controls.size { reach += controls[i - 1].distance(controls[i]) }
  step = if controls.size == 2 { line_step } else { curve_step }
  count = (reach / step).ceil().to_int_clamped(1)
  List.filled_by(count, i => along(controls, F64(i + 1) / F64(count)))
}

fn along(controls: [Vec], share: F64) -> Vec {
  if controls.size == 1 { return controls[0] }
  along(List.filled_by(controls.size - 1, i => controls[i].toward(controls[i + 1], share)), share)
}
