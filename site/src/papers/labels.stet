// How large a template's number can be written.
import ./blanks { margin }
import ./templates { Template }

// How wide the cartoon's black lines are, in millimeters.
pub const line_width = 2

// A digit's whole box, as a share of the type's size. It's large enough for any usual sans-serif.
const digit_width = 0.64
const digit_height = 1.2

// How far below their middle the digits stand, as a share of the type's size.
pub const baseline = 0.35

// It stays within 10 mm of its middle, so it's whole on one of the printed pages.
pub fn size_on_cartoon(template: Template) -> F64 {
  min(size_within(template, min(template.room.width - line_width, 20)), 10.0)
}

// A sheet is drawn much smaller, so there a number may spread into its blank's margin.
pub fn size_on_sheet(template: Template) -> F64 {
  min(size_within(template, template.room.width + 2 * margin), 24.0)
}

// The millimeter that's held back covers the rounding of the room, and leaves a gap.
fn size_within(template: Template, circle: Int) -> F64 {
  diagonal = (F64("{template.number}".size) * digit_width).hypot(digit_height)
  (F64(circle - 1) / diagonal).round_to(2)
}
