// The glazier's limits. The page prints these same constants, so what it says is what it judges by.
// Everything is measured to the nearest millimeter, or square millimeter.

// How far a pane's edge may dip in from a ruler that's laid across the dip.
pub const deepest_notch = 25

// How narrow glass may be, wherever there's a real piece on both sides of the narrow place.
pub const thinnest_neck = 15

// A real piece has at least this much edge. Without that, every corner would be a neck.
pub const least_lobe = 60

// A pane has to have room for a circle that's this far across.
pub const least_room = 8

// A seam is straight if it never wanders farther than this from the line between its ends.
pub const seam_slack = 5

// A seam that comes this near to two opposite sides of the frame needn't reach them.
pub const seam_margin = 20

// How much of a pane may be of other colors: at most this area, and at most this percentage.
pub const most_stray_area = 400
pub const most_stray_percent = 10
