// Everything in the forest that only changes with the season.
import browser
import random { Rng }
import ../rules/calendar { Season }
import ../rules/forest
import ./colors { Colors }
import ./shapes { Pen, Point, line, mix, oval, polygon }
import ./stage { ground, height, width }
import ./trees

const shore = 372.0

pub fn paint(pen: Pen, season: Season) {
  // A fixed seed puts every leaf in the same place each time.
  var rng = random.new(120)
  tones = colors.of(season)
  paint_sky(pen, tones, edit rng)
  paint_volcano(pen, tones)
  paint_far_shore(pen, tones, edit rng)
  paint_lake(pen, tones, edit rng)
  paint_ferns(pen, "hsl({tones.needles} 50%)", edit rng)
  trees.paint(pen, season, edit rng)
  paint_ferns(pen, "hsl({tones.needles} 30%)", edit rng)
  pen.fill_style = tones.soil
  pen.fill_rect(0, ground, width, height - ground)
  for i in 0..30 {
    oval(pen, F64(i) * 42.0, ground + 4.0, 40.0, 5.0 + rng.float() * 6.0)
  }
}

fn fade(pen: Pen, top: F64, bottom: F64, top_color: Str, bottom_color: Str) {
  gradient = pen.create_linear_gradient(0, top, 0, bottom)
  gradient.add_color_stop(0, top_color)
  gradient.add_color_stop(1, bottom_color)
  pen.fill_style = gradient
}

fn paint_sky(pen: Pen, tones: Colors, edit rng: Rng) {
  fade(pen, 0.0, shore - 50.0, tones.sky, tones.haze)
  pen.fill_rect(0, 0, width, height)
  pen.fill_style = "rgb(255 252 230 / 0.22)"
  for radius in [120.0, 78.0, 48.0, 30.0, 30.0, 30.0] { oval(pen, 452.0, 70.0, radius, radius) }
  pen.fill_style = "rgb(255 255 255 / 0.2)"
  for _ in 0..16 {
    oval(
      pen,
      rng.float() * width,
      mix(30.0, 210.0, rng.float()),
      mix(60.0, 130.0, rng.float()),
      8.0,
    )
  }
}

fn paint_volcano(pen: Pen, tones: Colors) {
  pen.fill_style = "rgb(255 255 255 / 0.22)"
  for puff in 0..9 {
    rise = F64(puff)
    oval(pen, 676.0 + rise * rise * 1.6, 186.0 - rise * 15.0, 12.0 + rise * 6.0, 10.0 + rise * 2.0)
  }

  fade(pen, 190.0, shore + 70.0, tones.hills, tones.haze)
  pen.begin_path()
  pen.move_to(330, shore)
  pen.quadratic_curve_to(570, 310, 652, 194)
  pen.quadratic_curve_to(676, 204, 698, 192)
  pen.quadratic_curve_to(790, 320, 1060, shore)
  pen.fill()
}

fn paint_far_shore(pen: Pen, tones: Colors, edit rng: Rng) {
  var ridge: List<Point> = [Point(width, shore), Point(0.0, shore)]
  for step in 0..=60 {
    x = F64(step) * 20.0
    ridge.push(Point(x, 306.0 - 26.0 * (x / 150.0).sin() - 9.0 * (x / 47.0).sin()))
  }

  fade(pen, 270.0, shore + 40.0, tones.hills, tones.haze)
  polygon(pen, ridge)
  fade(pen, 320.0, shore + 50.0, tones.woods, tones.haze)
  for step in 0..150 {
    x = (F64(step) + rng.float()) * 8.0
    polygon(pen, [
      Point(x - 10.0, shore),
      Point(x, shore - mix(18.0, 52.0, rng.float())),
      Point(x + 10.0, shore),
    ])
  }
}

fn paint_lake(pen: Pen, tones: Colors, edit rng: Rng) {
  fade(pen, shore - 20.0, ground - 30.0, tones.haze, tones.sky)
  pen.fill_rect(0, shore, width, ground - shore)
  pen.fill_style = "rgb(255 255 255 / 0.45)"
  for _ in 0..50 {
    oval(
      pen,
      rng.float() * width,
      shore + mix(4.0, 60.0, rng.float()),
      mix(10.0, 44.0, rng.float()),
      0.8,
    )
  }

  pen.fill_style = tones.woods
  for i in 0..16 {
    oval(pen, F64(i) * 80.0, ground, 80.0, mix(22.0, 38.0, rng.float()))
  }
}

fn paint_ferns(pen: Pen, color: Str, edit rng: Rng) {
  tallest = F64(forest.fern_height) * stage.meter_up
  for clump in 0..20 {
    x = (F64(clump) + rng.float()) * 60.0
    size = tallest * mix(0.6, 1.0, rng.float())
    for lean in [-1.0, -0.55, -0.15, 0.3, 0.85] { paint_frond(pen, color, x, size, lean) }
  }
}

fn paint_frond(pen: Pen, color: Str, x: F64, size: F64, lean: F64) {
  stem = List.filled_by(10, step => {
    share = F64(step) / 9.0
    Point(
      x + lean * size * share * share * 0.8,
      ground - size * share * (1.0 - lean.abs() * share * 0.45),
    )
  })

  line(pen, color, 1.2, stem)
  pen.fill_style = color
  for step, point in stem {
    oval(pen, point.x, point.y, 10.0 - F64(step) * 0.85, 1.7, tilt: lean * F64(step) / 8.0)
  }
}
