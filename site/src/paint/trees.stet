// The trees that can be climbed. Each has a bare trunk up to the highest place to leap from.
import browser
import random { Rng }
import ../rules/calendar { Season }
import ../rules/forest { Tree }
import ./colors
import ./shapes { Pen, Point, line, mix, oval, polygon }
import ./stage { ground }

const bark = "#8a6b4d"
const dark_bark = "#6c513a"

// `taper` is how much narrower the top of the crown is than its foot.
data Crown { radius: F64, tiers: Int, taper: F64, is_evergreen: Bool }

table crown_of(tree: Tree) -> Crown {
  :yew       => Crown { radius: 50.0, tiers: 4, taper: 0.6, is_evergreen: true }
  :ginkgo    => Crown { radius: 66.0, tiers: 5, taper: 0.55, is_evergreen: false }
  :plum_pine => Crown { radius: 58.0, tiers: 3, taper: 0.5, is_evergreen: true }
  :redwood   => Crown { radius: 54.0, tiers: 6, taper: 0.95, is_evergreen: true }
  :cypress   => Crown { radius: 44.0, tiers: 5, taper: 0.75, is_evergreen: false }
  :larch     => Crown { radius: 56.0, tiers: 6, taper: 0.9, is_evergreen: false }
  :nutmeg    => Crown { radius: 52.0, tiers: 4, taper: 0.7, is_evergreen: true }
}

const roost_crown = Crown { radius: 88.0, tiers: 7, taper: 0.45, is_evergreen: true }

pub fn paint(pen: Pen, season: Season, edit rng: Rng) {
  for tree in Tree.all {
    top = stage.at(F64(tree.x), F64(tree.top))
    paint_trunk(pen, top, F64(tree.top) * 0.42, edit rng)
    paint_crown(pen, top, crown_of(tree), season, edit rng)
  }

  // The forest is a ring, so the roost is at both ends of it.
  for x in [0.0, F64(forest.ring_length)] {
    top = stage.at(x, F64(forest.roost_top))
    paint_trunk(pen, top, 17.0, edit rng)
    paint_crown(pen, top, roost_crown, season, edit rng)
    paint_nest(pen, stage.at(x, F64(forest.roost_height)), edit rng)
  }
}

fn paint_trunk(pen: Pen, top: Point, girth: F64, edit rng: Rng) {
  (x, peak) = (top.x, top.y - 40.0)
  for (color, left) in [(bark, -1.0), (dark_bark, 0.3)] {
    pen.fill_style = color
    polygon(pen, [
      Point(x + left * girth * 1.2, ground),
      Point(x + left * girth * 0.45, peak),
      Point(x + girth * 0.45, peak),
      Point(x + girth * 1.2, ground),
    ])
  }

  for _ in 0..16 {
    crack = Point(x + (rng.float() - 0.6) * girth, mix(top.y, ground - 20.0, rng.float()))
    line(pen, "rgb(50 32 18 / 0.3)", 1.0, [crack, Point(crack.x, crack.y + 16.0)])
  }
}

fn paint_crown(pen: Pen, top: Point, crown: Crown, season: Season, edit rng: Rng) {
  tones = colors.of(season)
  tint = if crown.is_evergreen { tones.needles } else { tones.leaves }
  is_bare = season == :winter and not crown.is_evergreen
  for tier in 0..crown.tiers {
    radius = crown.radius * (1.0 - crown.taper * F64(tier) / F64(crown.tiers - 1))
    y = top.y - 24.0 - F64(tier) * 15.0
    line(pen, dark_bark, 3.0, [
      Point(top.x - radius * 0.8, y),
      Point(top.x, y + 20.0),
      Point(top.x, y),
      Point(top.x, y + 20.0),
      Point(top.x + radius * 0.8, y),
    ])
    for _ in 0..(radius * 1.6 + 10.0).to_int_clamped() {
      across = rng.float() * 2.0 - 1.0
      up = (rng.float() * 2.0 - 1.0) * (1.1 - across * across)
      is_snow = season == :winter and up > 0.5
      if is_bare and not is_snow { continue }
      lightness = (if crown.is_evergreen { 31.0 } else { 46.0 }) + up * 9.0 - across * 5.0
      pen.fill_style = if is_snow { "#f7fafd" } else { "hsl({tint} {lightness}%)" }
      oval(
        pen,
        top.x + across * radius,
        y - up * 10.0,
        10.0,
        if crown.is_evergreen or is_snow { 3.6 } else { 6.5 },
        tilt: across * 0.5,
      )
    }
  }
}

fn paint_nest(pen: Pen, at: Point, edit rng: Rng) {
  pen.fill_style = "#2c1f14"
  oval(pen, at.x, at.y - 8.0, 10.0, 18.0)
  for twig in 0..40 {
    pen.fill_style = if twig % 2 == 0 { "#c39b5b" } else { "#7d5a2e" }
    oval(
      pen,
      at.x + mix(-18.0, 18.0, rng.float()),
      at.y + mix(6.0, 17.0, rng.float()),
      15.0,
      1.5,
      tilt: rng.float() - 0.5,
    )
  }
}
