// Where a piece's number goes, and how large it can be.
import ../glazier/room { Room, widest_circle }
import ./blanks { margin }
import ./templates { Template }

// How wide the cartoon's black lines are, in millimeters.
pub const line_width = 2

// A digit's whole box, as a share of the type's size. It's large enough for any usual sans-serif.
const digit_width = 0.64
const digit_height = 1.2

// How far below their middle the digits stand, as a share of the type's size.
pub const baseline = 0.35

pub data Label { number: Int, room: Room }

pub fn Label.of(template: Template) -> Label {
  Label { number: template.number, room: widest_circle(template.shape.corners) }
}

// It stays within 10 mm of its middle, so it's whole on one of the printed pages.
pub fn Label.size_on_cartoon(self) -> F64 {
  min(@size_within(min(@room.width - line_width, 20)), 10.0)
}

// A sheet is drawn much smaller, so there a number may spread into its blank's margin.
pub fn Label.size_on_sheet(self) -> F64 { min(@size_within(@room.width + 2 * margin), 24.0) }

// The millimeter that's held back covers the rounding of the room, and leaves a gap.
fn Label.size_within(self, circle: Int) -> F64 {
  diagonal = (F64("{@number}".size) * digit_width).hypot(digit_height)
  (F64(circle - 1) / diagonal).round_to(2)
}
