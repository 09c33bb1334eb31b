// Where things in the forest are on its canvas.
import ../rules/forest { Perch, Tree }
import ./shapes { Point }

pub const width = 1200.0
pub const height = 520.0
pub const ground = 480.0

const margin = 48.0
const meter_across = 12.0

// Heights are drawn a little larger than distances, so that a meter of climbing shows.
pub const meter_up = 16.0

pub fn at(meters_across: F64, meters_up: F64) -> Point {
  Point(margin + meters_across * meter_across, ground - meters_up * meter_up)
}

pub fn place_of(perch: Perch) -> Point { at(F64(perch.tree.x), F64(perch.height)) }
