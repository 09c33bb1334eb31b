// Paints a microraptor from above, head up, in millimeters. This is the only code that paints a
// flight feather, in the close-up and in the forest alike.
import browser
import ../rules/anatomy { Wing, socket_count }
import ../rules/genes { Hue }
import ../rules/wings { Vane, Wings }
import ./shapes { Pen, Point, line, mix, oval }

const weak_color = "#c9a56a"
const sheath_color = "#8fc0e6"

// `spread` runs from 0 for wings that are folded against the body, to 1 for a glide.
pub fn paint(pen: Pen, wings: Wings, hue: Hue, spread: F64 = 1.0) {
  paint_tail(pen, hue)
  pen.save()
  pen.scale(mix(0.32, 1.0, spread), 1)
  for vane in reverse wings.vanes { paint_vane(pen, vane, hue) }
  for wing in Wing.all { paint_limb(pen, wing, hue) }
  pen.restore()
  paint_body(pen, hue)
}

// Microraptor was black, with an iridescent sheen.
fn dark(hue: Hue) -> Text { "hsl({hue} 32% 13%)" }

fn sheen(hue: Hue) -> Text { "hsl({hue} 58% 44%)" }

// Moves the pen to the vane's root, and traces its outline.
pub fn trace_vane(pen: Pen, vane: Vane) {
  (length, half) = (F64(vane.length), F64(vane.width) / 2.0)
  pen.translate(vane.x, vane.y)
  pen.rotate(-lean_of(vane))
  pen.begin_path()
  pen.move_to(0, 0)
  pen.bezier_curve_to(half * 1.1, length * 0.05, half * 1.6, length * 0.92, 0, length)
  pen.bezier_curve_to(-half * 1.6, length * 0.92, -half * 1.1, length * 0.05, 0, 0)
}

fn lean_of(vane: Vane) -> F64 { (F64(vane.spread) / 100.0).asin() }

// A point on the shaft, from 0 at the root to 1 at the tip.
pub fn along(vane: Vane, share: F64) -> Point {
  distance = F64(vane.length) * share
  Point(F64(vane.x) + lean_of(vane).sin() * distance, F64(vane.y) + lean_of(vane).cos() * distance)
}

fn paint_vane(pen: Pen, vane: Vane, hue: Hue) {
  length = F64(vane.length)
  pen.save()
  trace_vane(pen, vane)
  if vane.feather.is_weak() {
    pen.fill_style = weak_color
  } else {
    gloss = pen.create_linear_gradient(0, 0, 0, length)
    gloss.add_color_stop(0.15, dark(hue))
    gloss.add_color_stop(0.7, "hsl({hue + 22} 45% 27%)")
    gloss.add_color_stop(1, sheen(hue))
    pen.fill_style = gloss
  }

  pen.fill()
  pen.stroke_style = "rgb(10 12 20 / 0.45)"
  pen.line_width = 1.5
  pen.stroke()
  line(pen, "rgb(255 255 255 / 0.3)", 1.5, [Point(0.0, 0.0), Point(0.0, length * 0.94)])
  paint_fault_bars(pen, vane)
  if not vane.feather.is_grown() {
    line(pen, sheath_color, 10.0, [Point(0.0, 0.0), Point(0.0, 22.0 + length * 0.25)])
  }

  pen.restore()
}

// Each hungry week leaves a bar across the part of the feather that grew in it.
fn paint_fault_bars(pen: Pen, vane: Vane) {
  half = F64(vane.width) * 0.36
  for band, meal in vane.feather.bands {
    if meal != :lean { continue }
    y = F64(vane.length) * (0.9 - 0.7 * (F64(band) + 0.5) / F64(vane.feather.bands.size))
    line(pen, "#6b4a22", 4.0, [Point(-half, y + 7.0), Point(0.0, y), Point(half, y + 7.0)])
  }
}

fn paint_limb(pen: Pen, wing: Wing, hue: Hue) {
  side = if wing.is_left { -1.0 } else { 1.0 }
  var bones: List<Point> = [Point(0.0, if wing.is_arm { -62.0 } else { 100.0 })]
  pen.fill_style = dark(hue)
  for socket in 0..socket_count {
    if anatomy.wing_of(socket) != wing { continue }
    mount = anatomy.mount_of(socket)
    bones.push(Point(side * F64(mount.x), F64(mount.y) - 4.0))
    oval(
      pen,
      side * F64(mount.x),
      F64(mount.y) + 8.0,
      16.0,
      22.0,
      tilt: -side * F64(mount.spread) / 90.0,
    )
  }

  line(pen, dark(hue), 26.0, bones)
  tip = bones[bones.size - 1]

  // The toes point outward, to keep them from showing through a gap in the arm's wing.
  forward = if wing.is_arm { 14.0 } else { 2.0 }
  for claw in [0.0, 12.0, 24.0] {
    line(pen, dark(hue), 5.0, [
      tip,
      Point(tip.x + side * (36.0 - claw), tip.y - forward - claw * 0.7),
    ])
  }
}

fn paint_tail(pen: Pen, hue: Hue) {
  for side in [-1.0, 1.0] {
    pen.fill_style = sheen(hue)
    oval(pen, side * 7.0, 440.0, 6.0, 62.0, tilt: -side * 0.07)
    pen.fill_style = "hsl({hue + 22} 45% 25%)"
    for step in [0.0, 1.0, 2.0] {
      oval(
        pen,
        side * (15.0 - step * 2.0),
        352.0 + step * 26.0,
        11.0,
        36.0,
        tilt: -side * (0.5 - step * 0.12),
      )
    }
  }

  pen.fill_style = dark(hue)
  shapes.polygon(pen, [
    Point(-20.0, 120.0), Point(20.0, 120.0), Point(3.0, 410.0), Point(-3.0, 410.0),
  ])
}

fn paint_body(pen: Pen, hue: Hue) {
  pen.fill_style = dark(hue)
  oval(pen, 0.0, 28.0, 40.0, 132.0)
  oval(pen, 0.0, -104.0, 19.0, 54.0)
  oval(pen, 0.0, -154.0, 26.0, 32.0)
  oval(pen, 0.0, -184.0, 13.0, 36.0)
  pen.fill_style = "hsl({hue} 58% 44% / 0.4)"
  oval(pen, 0.0, 8.0, 17.0, 84.0)
  oval(pen, 0.0, -144.0, 8.0, 24.0)
  for side in [-1.0, 1.0] {
    pen.fill_style = "#f2b93b"
    oval(pen, side * 18.0, -163.0, 7.0, 9.0)
    pen.fill_style = "#111"
    oval(pen, side * 19.0, -164.0, 3.5, 5.0)
  }
}
