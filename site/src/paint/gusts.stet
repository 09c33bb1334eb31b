// The moving air over each half of the round. The flock always goes to the right, so a headwind
// blows to the left, and a tailwind to the right.
import browser
import random
import ../rules/weather { Half, Strength, Wind }
import ./shapes { Pen, Point, line, mix }
import ./stage { ground, width }

// The redwood stands in the middle of the stage.
const half_width = width / 2.0

// `count` is for each half, `speed` is in pixels a second, and `gloom` is how much the sky darkens.
data Look { count: Int, length: F64, speed: F64, swirl: F64, thickness: F64, gloom: F64 }

table look_of(strength: Strength) -> Look {
  :breeze => Look { count: 7, length: 70.0, speed: 60.0, swirl: 3.0, thickness: 2.5, gloom: 0.0 }
  :gale   => Look { count: 18, length: 130.0, speed: 260.0, swirl: 8.0, thickness: 3.5, gloom: 0.3 }
}

fn heading_in(half: Half, wind: Wind) -> F64 {
  if half == wind.headwind_half() { -1.0 } else { 1.0 }
}

fn left_of(half: Half) -> F64 {
  if half == :way_out { 0.0 } else { half_width }
}

// Where the air has carried something that started at `x`. It goes round and round in its own half.
pub fn carried(wind: Wind, x: F64, seconds: F64) -> F64 {
  half: Half = if x < half_width { :way_out } else { :way_home }
  left_of(half)
    + (x + heading_in(half, wind) * look_of(wind.strength).speed * seconds).floor_mod(half_width)
}

// `heading` is 1 for a gust that goes right, and -1 for one that goes left.
pub data Gust { tip: Point, heading: F64, opacity: F64 }

pub fn all(wind: Wind, clock: F64) -> List<Gust> {
  look = look_of(wind.strength)
  var rng = random.new(11), found = List<Gust>()
  for half in Half.all {
    (left, heading) = (left_of(half), heading_in(half, wind))
    for lane in 0..look.count {
      x = carried(wind, left + rng.float() * half_width, clock * mix(0.8, 1.2, rng.float()))
      y = mix(60.0, ground - 70.0, (F64(lane) + rng.float()) / F64(look.count))

      // It fades before it reaches the other half, where the air goes the other way.
      room = min(x - left, left + half_width - x) - look.length / 2.0
      tip = Point(x + heading * look.length / 2.0, y)
      found.push(Gust { tip, heading, opacity: (room / 40.0).clamp(0.0, 1.0) })
    }
  }

  found
}

pub fn paint(pen: Pen, wind: Wind, clock: F64) {
  look = look_of(wind.strength)
  sky = pen.create_linear_gradient(0, 0, 0, ground)
  sky.add_color_stop(0, "rgb(40 52 80 / {look.gloom})")
  sky.add_color_stop(1, "rgb(40 52 80 / 0)")
  pen.fill_style = sky
  pen.fill_rect(0, 0, width, ground)
  for gust in all(wind, clock) { paint_gust(pen, gust, look) }
}

// It has an arrowhead, so that a still picture shows its direction too.
fn paint_gust(pen: Pen, gust: Gust, look: Look) {
  Point { x, y } = gust.tip
  trail = List.filled_by(13, step => {
    share = F64(step) / 12.0
    along = x - gust.heading * look.length * share
    Point(along, y + (along / 22.0).sin() * look.swirl * share)
  })

  behind = x - gust.heading * 12.0
  barbs = [Point(behind, y - 7.0), gust.tip, Point(behind, y + 7.0)]
  pen.global_alpha = gust.opacity
  for (color, rim) in [("rgb(40 70 100 / 0.3)", 2.5), ("#fff", 0.0)] {
    line(pen, color, look.thickness + rim, trail)
    line(pen, color, look.thickness + rim, barbs)
  }
}
