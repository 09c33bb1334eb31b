// The wings that are drawn in the close-up are the ones that are flown on.
import test_tabs { BrowserTab, TestColor, css }
import ../playing { fly_weeks, open_game, start_molt }
import ../rules/feather { Meal }
import ../rules/game { Game }
import ../samples { easy_round, lopsided_soot }

with test_tabs

// The pixel that's so many millimeters along a feather's shaft, and so many to its right.
fn pixel(tab: BrowserTab, vane: Vane, distance: Int, aside: Int = 0) -> (F64, F64) {
  scale = tab.bounding_box(css("#plate")).width / 1080.0
  outward = F64(vane.spread) / 100.0
  backward = (1.0 - outward * outward).sqrt()
  x = 540.0 + F64(vane.x) + outward * F64(distance) + backward * F64(aside)
  y = 240.0 + F64(vane.y) + backward * F64(distance) - outward * F64(aside)
  (x * scale, y * scale)
}

fn color(tab: BrowserTab, vane: Vane, distance: Int, aside: Int = 0) -> TestColor {
  (x, y) = pixel(tab, vane, distance, aside: aside)
  tab.color_at(css("#plate"), x, y)
}

test "each socket is painted as far out as its vane reaches" {
  set_time_limit(120s)
  game = lopsided_soot()
  tab = open_game(game)
  soot = game.flock[0]
  for vane in soot.wings().vanes { expect color(tab, vane, vane.length - 10).a == 255 }

  // Near where a whole feather would end, there's paint only in the sockets that haven't molted.
  for whole in Animal.founder(0, "Soot", soot.genes).wings().vanes {
    has_molted = whole.socket is 0..=6 | 14 | 15
    expect (color(tab, whole, whole.length - 10).a == 0) == has_molted
    expect color(tab, whole, whole.length + 10).a == 0
  }
}

// A vane is widest 70% of the way along. Nothing overlaps the outer edge of a wing's last one.
test "a vane is painted as wide as it's flown, whether it's sound or weak" {
  set_time_limit(120s)
  var game = easy_round(8)
  game.plan_meal(0, each(Meal.enough, :lean))
  game.flock[0] = game.flock[0].grown_up(0)
  tab = open_game(game)
  for socket in [6, 13, 18, 23] {
    vane = game.flock[0].wings().vanes[socket]
    (widest, side) = (vane.length * 7 / 10, if vane.x < 0 { -1 } else { 1 })
    expect color(tab, vane, widest, aside: side * (vane.width / 2 - 2)).a == 255
    expect color(tab, vane, widest, aside: side * (vane.width / 2 + 4)).a == 0
  }
}

test "a weak feather is pale, and pointing at it tells its story" {
  var game = lopsided_soot()
  tab = open_game(game)
  fly_weeks(tab, 1)
  game.fly_week()
  vanes = game.flock[0].wings().vanes
  expect color(tab, vanes[1], 70).r > 180 and color(tab, vanes[8], 70).r < 130
  expect tab.texts(css(".figures small"))[..2] == ["3 weak", "rolls left"]

  (x, y) = pixel(tab, vanes[1], 100)
  tab.point_at(css("#plate"), x, y)
  expect tab.is_visible("Left arm 2: weak, 82% long. Meals: lean, enough, enough.")
}

test "the close-up's picture loses the feathers as soon as the molt is started" {
  set_time_limit(120s)
  tab = open_game(Game(1))
  start_molt(tab, "Plum")
  for whole in Game(1).flock[1].wings().vanes {
    expect (color(tab, whole, whole.length - 10).a == 0) == (whole.socket is 5 | 6 | 13)
  }
}
