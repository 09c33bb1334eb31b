// The close-up of one animal, with its wings spread as on a plate in a field guide.
import browser
import ../rules/anatomy { Socket }
import ../rules/animal { Animal }
import ../rules/feather { Feather }
import ../rules/plumage { Plumage }
import ../rules/wings { Vane, Wings }
import ./raptor
import ./shapes { Pen, Point }

// In millimeters. The longest wings that can be bred just fit.
pub const width = 1080
pub const height = 760
const center = Point(540.0, 240.0)

// The room that each socket's feather would fill if it were perfect.
fn outlines(animal: Animal) -> Wings {
  Wings(Plumage(animal.genes.order, Feather.grown_on(:feast)), animal.genes.reach)
}

pub fn socket_at(animal: Animal, point: Point) -> Socket? {
  target = Point(point.x - center.x, point.y - center.y)
  gaps = outlines(animal).vanes.flat_map(
    vane => [0.2, 0.45, 0.7, 0.9].map(
      share => (raptor.along(vane, share).distance_to(target), vane.socket)
    )
  )
  (gap, socket) = try gaps.min_by(pair => pair.0)
  if gap < 45.0 { socket } else { none }
}

pub fn paint(pen: Pen, animal: Animal, picked: Socket?) {
  pen.reset()
  pen.translate(center.x, center.y)
  rooms = outlines(animal).vanes
  for room in rooms {
    if animal.plumage.feathers[room.socket]?.is_grown() != true {
      outline(pen, room, "#a3987c", 2.5, [9, 9])
    }
  }

  raptor.paint(pen, animal.wings(), animal.genes.hue)
  if picked is some(socket) { outline(pen, rooms[socket], "#e8861a", 7.0, []) }
}

fn outline(pen: Pen, vane: Vane, color: Str, thickness: F64, dashes: [Int]) {
  pen.save()
  raptor.trace_vane(pen, vane)
  pen.set_line_dash(dashes)
  pen.stroke_style = color
  pen.line_width = thickness
  pen.stroke()
  pen.restore()
}
