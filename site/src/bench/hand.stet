// Turns presses, moves and releases into changes to the lead. Nothing changes until a release, so a
// gesture that's interrupted can simply be forgotten.
import ../leadwork/bending { bend }
import ../leadwork/change { Change }
import ../window/grid { Point }
import ../window/leading { Leading }
import ../window/plane { Vec }
import ../window/runs { run_through, strips_held_at }
import ../window/strip { Strip }
import ./snapping { snap, snap_to_lead, strip_near }

pub type Tool = trace | draw | bend | lift

// Where the pointer is, and how far from there it can pick things up.
pub data Aim { place: Vec, reach: F64 }

// `swept` has the lines that Trace or Lift has passed over so far.
data Press { start: Vec, is_drag: Bool = false, swept: List<Strip> = [] }

// A click with Draw or Bend leaves an `anchor`, from which the next click carries on.
pub type Hand {
  pub readonly tool: Tool,
  pub readonly aim: Aim? = none,
  press: Press? = none,
  anchor: Point? = none,
}

pub fn Hand.new(tool: Tool) -> Hand { Hand { tool } }

// The pointer stays where it is.
pub fn Hand.pick_up(edit self, tool: Tool) { self = Hand { tool, aim: @aim } }

pub fn Hand.press_at(edit self, aim: Aim, leading: Leading, borders: Leading) {
  @aim = aim
  @press = Press { start: aim.place, swept: @line_under(aim, leading, borders) }
}

pub fn Hand.move_to(edit self, aim: Aim, leading: Leading, borders: Leading) {
  last_place = @aim?.place else aim.place
  @aim = aim
  var press = @press else return
  wobble = if @tool == :bend { 3.0 } else { aim.reach / 2.0 }
  if aim.place.distance(press.start) > wobble { press.is_drag = true }
  for passed in aims_on_the_way(last_place, aim) {
    for strip in @line_under(passed, leading, borders) { press.swept.push_unique(strip) }
  }

  @press = press
}

// A quick sweep can jump right over a line between two of the pointer's events.
fn aims_on_the_way(from: Vec, aim: Aim) -> List<Aim> {
  count = 1 + (from.distance(aim.place) / aim.reach).to_int_clamped()
  List.filled_by(count, i => Aim { ..aim, place: from.toward(aim.place, F64(i + 1) / F64(count)) })
}

pub fn Hand.release(edit self, leading: Leading, borders: Leading) -> Change? {
  was_drag = try @press?.is_drag
  change = @change(leading, borders)
  target = @target(leading, borders)
  carries_on =
    @anchor is none or (@tool == :draw and change is not none and is_loose(target, leading))
  @anchor = if carries_on and not was_drag { target } else { none }
  @press = none
  change
}

pub fn Hand.let_go(edit self) { (@press, @anchor) = (none, none) }

// The pointer has left the window. A press goes on, since it's followed beyond the edge.
pub fn Hand.leave(edit self) {
  if @press is none { @aim = none }
}

// What a click or a release would do now.
pub fn Hand.change(self, leading: Leading, borders: Leading) -> Change? {
  aim = try @aim
  if @tool is :trace | :lift {
    strips = @press?.swept else @line_under(aim, leading, borders)
    if strips.is_empty() { return none }
    return if @tool == :trace { :trace(strips) } else { :lift(strips) }
  }

  (from, to) = (try @origin(leading, borders), try @target(leading, borders))
  strip = try Strip.between(from, to)
  if @tool == :draw { :draw([strip]) } else { :bend(from, to) }
}

// Where the line that's being drawn begins, or where the lead that's being bent was gripped.
pub fn Hand.origin(self, leading: Leading, borders: Leading) -> Point? {
  if @press is some(press) and press.is_drag {
    return @take_hold(Aim { place: press.start, reach: try @aim?.reach }, leading, borders)
  }

  @anchor
}

// The point that the pointer has snapped to.
pub fn Hand.target(self, leading: Leading, borders: Leading) -> Point? {
  aim = try @aim
  if @tool == :bend and @origin(leading, borders) is some(grip) {
    // A kink is only a few millimeters deep, so lead that's being bent snaps weakly.
    reach = if grip.is_on_frame() { aim.reach } else { min(aim.reach, 3.0) }
    return snap(aim.place, reach, leading.minus(strips_held_at(grip, leading)), Leading())
  }

  @take_hold(aim, leading, borders)
}

fn Hand.take_hold(self, aim: Aim, leading: Leading, borders: Leading) -> Point? {
  match @tool {
    :draw => snap(aim.place, aim.reach, leading, borders)
    :bend => snap_to_lead(aim.place, aim.reach, leading)
    :trace | :lift => none
  }
}

fn Hand.line_under(self, aim: Aim, leading: Leading, borders: Leading) -> List<Strip> {
  if @tool is :draw | :bend { return [] }
  lines = if @tool == :trace { borders } else { leading }
  run_through(strip_near(aim.place, aim.reach, lines) else return [], lines)
}

// A line that stops in open glass has to go on somewhere.
fn is_loose(end: Point?, leading: Leading) -> Bool {
  end is some(point) and not point.is_on_frame() and strips_held_at(point, leading).is_empty()
}
