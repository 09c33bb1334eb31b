// Where things in the forest are on its canvas.
import ../rules/forest { Perch, Tree }
import ./shapes { Point }

pub const width = 1200.0
pub const height = 520.0
pub const ground = 480.0

const margin = 48.0
const meter_across = 12.0

// Heights are drawn a little larger than distances, so that a meter of climbing shows.
pub const meter_up = 16.0

pub const tray_half_width = 33.0

pub fn at(meters_across: F64, meters_up: F64) -> Point {
  Point(margin + meters_across * meter_across, ground - meters_up * meter_up)
}

pub fn place_of(perch: Perch) -> Point { at(F64(perch.tree.x), F64(perch.height)) }

pub fn distance_to_tray(perch: Perch, point: Point) -> F64 {
  Point { x, y } = place_of(perch)
  point.distance_to(Point(point.x.clamp(x - tray_half_width, x + tray_half_width), y))
}

// The nearest place to a point where a perch could hang.
pub fn perch_near(point: Point) -> Perch {
  tree =
    Tree.all.min_by(tree => (at(F64(tree.x), 0.0).x - point.x).abs()) else panic("there are trees")
  Perch.nearest(tree, ((ground - point.y) / meter_up).round().to_int_clamped())
}

// The same, but only if the point is close enough that it was aimed there.
pub fn perch_under(point: Point) -> Perch? {
  perch = perch_near(point)
  if place_of(perch).distance_to(point) <= 45.0 { perch } else { none }
}

expect perch_under(at(24.0, 11.8)) == Perch { tree: :ginkgo, height: 12 }
expect perch_under(at(29.0, 12.0)) is none and perch_under(at(12.0, 25.0)) is none
