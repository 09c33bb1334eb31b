// The wings that are drawn are the ones that are flown on.
import json
import test_tabs { BrowserTab, TestColor, css }
import ../playing { fly_weeks, lopsided_soot, open_game }
import ../rules/feather { Meal }
import ../rules/game { Game }
import ../rules/nest
import ../rules/wings { Vane }

with test_tabs

// The pixel that's so many millimeters along a feather's shaft, and so many to its right.
fn pixel(tab: BrowserTab, vane: Vane, distance: Int, aside: Int = 0) -> (F64, F64) {
  scale = tab.bounding_box(css("#plate")).width / 1080.0
  outward = F64(vane.spread) / 100.0
  backward = (1.0 - outward * outward).sqrt()
  x = 540.0 + F64(vane.x) + outward * F64(distance) + backward * F64(aside)
  y = 240.0 + F64(vane.y) + backward * F64(distance) - outward * F64(aside)
  (x * scale, y * scale)
}

fn color(tab: BrowserTab, vane: Vane, distance: Int, aside: Int = 0) -> TestColor {
  (x, y) = pixel(tab, vane, distance, aside: aside)
  tab.color_at(css("#plate"), x, y)
}

test "each socket is painted as far out as its vane reaches" {
  set_time_limit(120s)
  game = lopsided_soot()
  tab = open_game(game)
  soot = game.flock[0]
  for vane in soot.wings().vanes { expect color(tab, vane, vane.length - 10).a == 255 }

  // Near where a whole feather would end, there's paint only in the sockets that haven't molted.
  for whole in Animal.founder(0, "Soot", soot.genes).wings().vanes {
    has_molted = whole.socket is 0..=6 | 14 | 15
    expect (color(tab, whole, whole.length - 10).a == 0) == has_molted
    expect color(tab, whole, whole.length + 10).a == 0
  }
}

// A vane is widest 70% of the way along. Nothing overlaps the outer edge of a wing's last one.
test "a vane is painted as wide as it's flown, whether it's sound or weak" {
  set_time_limit(120s)
  var game = playing.easy_round(8)
  game.plan_meal(0, each(Meal.enough, :lean))
  game.flock[0] = game.flock[0].grown_up(0)
  tab = open_game(game)
  for socket in [6, 13, 18, 23] {
    vane = game.flock[0].wings().vanes[socket]
    (widest, side) = (vane.length * 7 / 10, if vane.x < 0 { -1 } else { 1 })
    expect color(tab, vane, widest, aside: side * (vane.width / 2 - 2)).a == 255
    expect color(tab, vane, widest, aside: side * (vane.width / 2 + 4)).a == 0
  }
}

test "a weak feather is pale, and pointing at it tells its story" {
  var game = lopsided_soot()
  tab = open_game(game)
  fly_weeks(tab, 1)
  game.fly_week()
  vanes = game.flock[0].wings().vanes
  expect color(tab, vanes[1], 70).r > 180 and color(tab, vanes[8], 70).r < 130
  expect tab.texts(css(".figures small"))[..2] == ["3 weak", "rolls left"]

  (x, y) = pixel(tab, vanes[1], 100)
  tab.point_at(css("#plate"), x, y)
  expect tab.is_visible("Left arm 2: weak, 82% long. Meals: lean, enough, enough.")
}

// Plum has shed both arms' tips and one more on the left. That costs 6 for roll and 7 for pitch.
test "the close-up follows a molt in the animal's own order" {
  var game = playing.easy_round(10)
  for _ in 0..9 { game.fly_week() }
  tab = open_game(game)
  tab.click("Look at Plum")
  expect tab.texts(css(".figures b")) == ["68%", "87%", "2.6 : 1"]
  expect tab.count(css(".molt .gap:nth-child(-n+3)")) == 3
  expect tab.attribute(css(".molt .next"), "aria-label") == "Right arm 6"
  expect tab.has_text(css(".caption"), "Right arm 6 falls next.")
}

// Its first feathers are all one size for their sockets, so it's level.
test "a hatchling has no balance and no feather to fall, until its first ones grow" {
  set_time_limit(120s)
  tab = open_game(Game(1))
  tab.click("Nest")
  tab.click("Lay a clutch for 12 food")
  tab.click("Hatch egg 2")
  expect tab.texts(css(".figures > :nth-child(2) dd > *")) == ["—", "no feathers"]
  expect tab.texts(css(".caption")) == ["Its first feathers start this week."]

  fly_weeks(tab, 1)
  expect tab.count(css(".molt .growing")) == 24
  expect tab.texts(css(".figures > :nth-child(2) dd > *")) == ["100%", "level"]
}

// The chick is followed from the egg to the end of its first molt.
test "at every age, the close-up speaks only of feathers that the animal has" {
  set_time_limit(180s)
  var game = playing.easy_round(8)
  nest.lay(edit game, 0, 1)
  nest.hatch(edit game, 0)
  tab = open_game(game)
  tab.click("Look at {game.flock[3].name}")
  while game.flock[3].plumage.molts_finished == 0 {
    tab.store(:local, "game", json.encode(game))
    has_feathers = tab.count(css(".molt .gap")) < 24
    expect has_feathers == (game.flock[3].age > 0)
    expect tab.texts(css(".figures b"))[1].ends_with("%") == has_feathers
    expect (tab.texts(css(".figures small"))[1] == "no feathers") == not has_feathers

    // The caption and the strip's marker name the same feather, and it's one that's there.
    expect tab.count(css(".molt .next")) == Int(has_feathers)
    expect tab.count(css(".molt .next.gap")) == 0
    falling = tab.texts(css(".caption"))[0].cut_text(" falls next.")
    expect (falling.1 is not none) == has_feathers
    if has_feathers {
      expect tab.attribute(css(".molt .next"), "aria-label") == falling.0
    }

    game.fly_week()
  }
}
