// The wings that are drawn are the ones that are flown on.
import test_tabs { BrowserTab, TestColor, css, open_tab }
import ../playing { advice_lines, attributes, date, fly_weeks, larder, lay_and_hatch, open_game, save_elsewhere }
import ../rules/feather { Meal }
import ../rules/game { Game }
import ../rules/wings { Vane }
import ../samples { add_chick, easy_round, lopsided_soot }

with test_tabs

// The pixel that's so many millimeters along a feather's shaft, and so many to its right.
fn pixel(tab: BrowserTab, vane: Vane, distance: Int, aside: Int = 0) -> (F64, F64) {
  scale = tab.bounding_box(css("#plate")).width / 1080.0
  outward = F64(vane.spread) / 100.0
  backward = (1.0 - outward * outward).sqrt()
  x = 540.0 + F64(vane.x) + outward * F64(distance) + backward * F64(aside)
  y = 240.0 + F64(vane.y) + backward * F64(distance) - outward * F64(aside)
  (x * scale, y * scale)
}

fn color(tab: BrowserTab, vane: Vane, distance: Int, aside: Int = 0) -> TestColor {
  (x, y) = pixel(tab, vane, distance, aside: aside)
  tab.color_at(css("#plate"), x, y)
}

test "each socket is painted as far out as its vane reaches" {
  set_time_limit(120s)
  game = lopsided_soot()
  tab = open_game(game)
  soot = game.flock[0]
  for vane in soot.wings().vanes { expect color(tab, vane, vane.length - 10).a == 255 }

  // Near where a whole feather would end, there's paint only in the sockets that haven't molted.
  for whole in Animal.founder(0, "Soot", soot.genes).wings().vanes {
    has_molted = whole.socket is 0..=6 | 14 | 15
    expect (color(tab, whole, whole.length - 10).a == 0) == has_molted
    expect color(tab, whole, whole.length + 10).a == 0
  }
}

// A vane is widest 70% of the way along. Nothing overlaps the outer edge of a wing's last one.
test "a vane is painted as wide as it's flown, whether it's sound or weak" {
  set_time_limit(120s)
  var game = easy_round(8)
  game.plan_meal(0, each(Meal.enough, :lean))
  game.flock[0] = game.flock[0].grown_up(0)
  tab = open_game(game)
  for socket in [6, 13, 18, 23] {
    vane = game.flock[0].wings().vanes[socket]
    (widest, side) = (vane.length * 7 / 10, if vane.x < 0 { -1 } else { 1 })
    expect color(tab, vane, widest, aside: side * (vane.width / 2 - 2)).a == 255
    expect color(tab, vane, widest, aside: side * (vane.width / 2 + 4)).a == 0
  }
}

test "a weak feather is pale, and pointing at it tells its story" {
  var game = lopsided_soot()
  tab = open_game(game)
  fly_weeks(tab, 1)
  game.fly_week()
  vanes = game.flock[0].wings().vanes
  expect color(tab, vanes[1], 70).r > 180 and color(tab, vanes[8], 70).r < 130
  expect tab.texts(css(".figures small"))[..2] == ["3 weak", "rolls left"]

  (x, y) = pixel(tab, vanes[1], 100)
  tab.point_at(css("#plate"), x, y)
  expect tab.is_visible("Left arm 2: weak, 82% long. Meals: lean, enough, enough.")
}

// Plum has shed both arms' tips and one more on the left. That costs 6 for roll and 7 for pitch.
test "the close-up follows a molt in the animal's own order" {
  var game = easy_round(10)
  for _ in 0..9 { game.fly_week() }
  tab = open_game(game)
  tab.click("Look at Plum")
  expect tab.texts(css(".figures b")) == ["68%", "87%", "2.6 : 1"]
  expect tab.count(css(".molt .gap:nth-child(-n+3)")) == 3
  expect tab.attribute(css(".molt .next"), "aria-label") == "Right arm 6"
  expect tab.has_text(css(".caption"), "Right arm 6 falls next.")
}

// Its first feathers are all one size for their sockets, so it's level.
test "a hatchling has no balance and no feather to fall, until its first ones grow" {
  set_time_limit(120s)
  tab = open_game(Game(1))
  lay_and_hatch(tab, 2)
  expect tab.texts(css(".figures > :nth-child(2) dd > *")) == ["—", "no feathers"]
  expect tab.texts(css(".caption")) == ["Its first feathers start this week."]

  fly_weeks(tab, 1)
  expect tab.count(css(".molt .growing")) == 24
  expect tab.texts(css(".figures > :nth-child(2) dd > *")) == ["100%", "level"]
}

// The chick is followed from the egg to the end of its first molt.
test "at every age, the close-up speaks only of feathers that the animal has" {
  set_time_limit(180s)
  var game = easy_round(8)
  add_chick(edit game, 0, 1)
  tab = open_game(game)
  tab.click("Look at {game.flock[3].name}")
  while game.flock[3].plumage.molts_finished == 0 {
    save_elsewhere(tab, game)
    has_feathers = tab.count(css(".molt .gap")) < 24
    expect has_feathers == (game.flock[3].age > 0)
    expect tab.texts(css(".figures b"))[1].ends_with("%") == has_feathers
    expect (tab.texts(css(".figures small"))[1] == "no feathers") == not has_feathers

    // The caption and the strip's marker name the same feather, and it's one that's there.
    expect tab.count(css(".molt .next")) == Int(has_feathers)
    expect tab.count(css(".molt .next.gap")) == 0
    falling = tab.texts(css(".caption"))[0].cut_text(" falls next.")
    expect (falling.1 is not none) == has_feathers
    if has_feathers {
      expect tab.attribute(css(".molt .next"), "aria-label") == falling.0
    }

    game.fly_week()
  }
}

// The empty sockets, in the order that they're molted.
fn gaps(tab: BrowserTab) -> List<Text> { attributes(tab, ".molt .gap", "aria-label") }

fn start_molt(tab: BrowserTab, name: Str) {
  tab.click("Look at {name}")
  tab.click("Molt now")
  tab.click("Molt")
}

test "a molt is asked about first, and then shows at once and after a reload" {
  set_time_limit(120s)
  tab = open_tab("/")
  tab.click("Look at Plum")
  before = tab.screen()
  tab.click("Molt now")
  expect tab.is_visible("Start Plum's molt?")
  expect tab.is_visible("3 feathers fall now, and it costs 6 food.")
  tab.click("Wait")
  expect tab.screen() == before and tab.stored(:local, "game") is none
  expect tab.texts(css(".glide")) == ["4.0", "3.6", "3.3"]

  start_molt(tab, "Plum")
  for _ in 0..2 {
    expect date(tab) == "Year 1 · Spring 1" and larder(tab) == "Larder 18 of 40"
    expect gaps(tab) == ["Left arm 7", "Right arm 7", "Left arm 6"]
    expect tab.texts(css(".glide")) == ["4.0", "2.6", "3.3"]
    expect tab.texts(css(".figures b"))[2] == "2.6 : 1"
    expect tab.texts(css(".segmented button:nth-child(2)")) == ["Enough 4", "Enough 7", "Enough 6"]
    expect tab.attribute(css("#year-1-0"), "aria-label") == "Spring 1: 2.6 to 1, grounded"
    expect advice_lines(tab) == [
      "Plum and Fern will touch the ground. Click a trunk between Redwood and Roost to hang a perch.",
      "A molt has begun for Plum. Feasts now grow the longest feathers.",
    ]

    tab.reload()
    tab.click("Look at Plum")
  }
}

test "the close-up's picture loses the feathers as soon as the molt is started" {
  set_time_limit(120s)
  tab = open_game(Game(1))
  start_molt(tab, "Plum")
  for whole in Game(1).flock[1].wings().vanes {
    expect (color(tab, whole, whole.length - 10).a == 0) == (whole.socket is 5 | 6 | 13)
  }
}

test "a started molt goes on like any other, and the yearly one still comes" {
  set_time_limit(180s)
  tab = open_game(easy_round(8))
  start_molt(tab, "Plum")
  fly_weeks(tab, 1)
  expect date(tab) == "Year 1 · Spring 2" and larder(tab) == "Larder 20 of 40"
  expect tab.texts(css(".glide"))[1] == "2.0"
  expect gaps(tab) == ["Right arm 6", "Left arm 5", "Right arm 5"]
  first_three: List<Text> = ["Left arm 7", "Right arm 7", "Left arm 6"]
  for socket in first_three {
    tab.click(socket)
    expect tab.is_visible("{socket}: sound, 1 of 3 weeks grown. Meals: enough.")
  }

  fly_weeks(tab, 6)
  expect date(tab) == "Year 1 · Summer 2"
  expect gaps(tab) == ["Right leg 2", "Left leg 1", "Right leg 1"]
  fly_weeks(tab, 1)
  expect gaps(tab).is_empty()
  fly_weeks(tab, 1)
  expect date(tab) == "Year 1 · Summer 4" and gaps(tab) == first_three
}

test "Escape leaves a slow molter its one feather" {
  tab = open_tab("/")
  tab.click("Look at Fern")
  tab.click("Molt now")
  expect tab.is_visible("Start Fern's molt?")
  expect tab.is_visible("1 feather falls now, and it costs 6 food.")
  tab.press("escape")
  expect not tab.is_visible("Start Fern's molt?")
  expect larder(tab) == "Larder 24 of 40" and gaps(tab).is_empty()
}

test "Molt now needs 6 in the larder" {
  tab = open_game(Game { ..Game(1), larder: 5 })
  tab.click("Look at Plum")
  expect tab.is_disabled("Molt now")
  save_elsewhere(tab, Game { ..Game(1), larder: 6 })
  start_molt(tab, "Plum")
  expect larder(tab) == "Larder 0 of 40" and gaps(tab).size == 3
}

test "each close-up has its own caption, and three molts leave too little for a clutch" {
  set_time_limit(120s)
  tab = open_game(Game(1))
  start_molt(tab, "Soot")
  tab.click("Left arm 1")
  expect tab.texts(css(".caption")) == ["Left arm 1: empty. A new feather starts this week."]
  tab.click("Look at Plum")
  expect tab.texts(css(".caption"))[0].starts_with("Left arm 7 falls next.")

  start_molt(tab, "Plum")
  tab.click("Nest")
  expect larder(tab) == "Larder 12 of 40" and tab.is_enabled("Lay a clutch for 12 food")
  tab.click("Flock")
  start_molt(tab, "Fern")
  tab.click("Nest")
  expect larder(tab) == "Larder 6 of 40" and tab.is_visible("The larder has too little food.")
}

test "Molt now is disabled for a chick that's 2 weeks old" {
  var game = easy_round(8)
  add_chick(edit game, 0, 1)
  for _ in 0..2 { game.fly_week() }
  tab = open_game(Game { ..game, larder: 40 })
  tab.click("Look at Pip")
  expect tab.is_disabled("Molt now")
  tab.click("Look at Plum")
  expect tab.is_enabled("Molt now")
}

test "Molt now is disabled for everyone while a week is being flown" {
  tab = open_game(easy_round(8))
  tab.click("Look at {each("Soot", "Plum", "Fern")}")
  expect tab.is_enabled("Molt now")
  tab.click("Fly the week")
  expect tab.is_disabled("Molt now")
}

test "Molt now is disabled in the middle of a molt, and the close-up says why" {
  tab = open_game(Game(1))
  expect not tab.is_visible("Soot is molting already.")
  start_molt(tab, "Soot")
  expect tab.is_disabled("Molt now") and tab.is_visible("Soot is molting already.")
  fly_weeks(tab, 1)
  tab.click("Look at Fern")
  expect tab.is_disabled("Molt now") and tab.is_visible("Fern is molting already.")
}

test "a molt that two tabs agree to is paid for once" {
  set_time_limit(120s)
  (one, other) = (open_game(Game(1)), open_tab("/"))
  for tab in [one, other] { tab.click("Molt now") }
  for tab in [one, other] { tab.click("Molt") }
  for tab in [one, other] {
    expect larder(tab) == "Larder 18 of 40"
    expect gaps(tab) == ["Left arm 1", "Left arm 2", "Left arm 3"]
  }
}
