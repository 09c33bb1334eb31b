// The perches, and the paths that the animals mean to take between them.
import browser
import ../rules/calendar { Season }
import ../rules/forest { Perch }
import ../rules/game { Outing }
import ./motion
import ./shapes { Pen, Point, line, oval }
import ./stage

const morsel_colors = ["#d9622b", "#f0c04a", "#9c3d54"]

pub fn paint_path(pen: Pen, outing: Outing, is_selected: Bool) {
  journey = outing.journey else return
  pen.save()
  for move in motion.moves(journey) {
    is_bold = is_selected or move.is_trouble
    pen.global_alpha = if is_bold { 1.0 } else { 0.6 }
    color = if move.is_trouble { "#e0381f" } else { "hsl({outing.animal.genes.hue} 60% 34%)" }
    points = List.filled_by(17, step => move.point_at(F64(step) / 16.0))
    pen.set_line_dash([7, if move.is_trouble { 8 } else { 0 }])
    if is_bold { line(pen, "rgb(255 255 255 / 0.6)", 6.0, points) }
    line(pen, color, if is_bold { 3.0 } else { 2.0 }, points)
  }

  pen.restore()
}

// A tray with a morsel for each that it gathers.
pub fn paint_perch(pen: Pen, perch: Perch, season: Season) {
  Point { x, y } = stage.place_of(perch)
  for morsel in 0..perch.food(season) {
    offset = F64((morsel % 7 + 1) / 2) * (if morsel % 7 % 2 == 0 { 7.0 } else { -7.0 })
    pen.fill_style = morsel_colors[morsel % morsel_colors.size]
    oval(pen, x + offset, y - 3.0 - F64(morsel / 7) * 6.0, 3.8, 3.4)
  }

  line(pen, "#4d351d", 3.0, [
    Point(x - 22.0, y + 4.0),
    Point(x, y + 20.0),
    Point(x + 22.0, y + 4.0),
  ])
  tray = [
    Point(x - stage.tray_half_width, y - 3.0),
    Point(x - 26.0, y + 3.0),
    Point(x + 26.0, y + 3.0),
    Point(x + stage.tray_half_width, y - 3.0),
  ]
  line(pen, "#4d351d", 8.0, tray)
  line(pen, "#e2b96f", 4.5, tray)
}
