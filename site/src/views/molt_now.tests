// The close-up's "Molt now", and what the page shows after it.
import test_tabs { BrowserTab, css, open_tab }
import ../playing {
  advice_lines, attributes, date, fly_weeks, larder, open_game, save_elsewhere, start_molt,
}
import ../rules/game { Game }
import ../samples { add_chick, easy_round }

with test_tabs

// The empty sockets, in the order that they're molted.
fn gaps(tab: BrowserTab) -> List<Text> { attributes(tab, ".molt .gap", "aria-label") }

test "a molt is asked about first, and then shows at once and after a reload" {
  set_time_limit(120s)
  tab = open_tab("/")
  tab.click("Look at Plum")
  before = tab.screen()
  tab.click("Molt now")
  expect tab.is_visible("Start Plum's molt?")
  expect tab.is_visible("3 feathers fall now, and it costs 6 food.")
  tab.click("Wait")
  expect tab.screen() == before and tab.stored(:local, "game") is none
  expect tab.texts(css(".glide")) == ["4.0", "3.6", "3.3"]

  start_molt(tab, "Plum")
  for _ in 0..2 {
    expect date(tab) == "Year 1 · Spring 1" and larder(tab) == "Larder 18 of 40"
    expect gaps(tab) == ["Left arm 7", "Right arm 7", "Left arm 6"]
    expect tab.texts(css(".glide")) == ["4.0", "2.6", "3.3"]
    expect tab.texts(css(".figures b"))[2] == "2.6 : 1"
    expect tab.texts(css(".segmented button:nth-child(2)")) == ["Enough 4", "Enough 7", "Enough 6"]
    expect tab.attribute(css("#year-1-0"), "aria-label") == "Spring 1: 2.6 to 1, grounded"
    expect advice_lines(tab) == [
      "Plum and Fern will touch the ground. Click a trunk between Redwood and Roost to hang a perch.",
      "A molt has begun for Plum. Feasts now grow the longest feathers.",
    ]

    tab.reload()
    tab.click("Look at Plum")
  }
}

test "a started molt goes on like any other, and the yearly one still comes" {
  set_time_limit(180s)
  tab = open_game(easy_round(8))
  start_molt(tab, "Plum")
  fly_weeks(tab, 1)
  expect date(tab) == "Year 1 · Spring 2" and larder(tab) == "Larder 20 of 40"
  expect tab.texts(css(".glide"))[1] == "2.0"
  expect gaps(tab) == ["Right arm 6", "Left arm 5", "Right arm 5"]
  first_three: List<Text> = ["Left arm 7", "Right arm 7", "Left arm 6"]
  for socket in first_three {
    tab.click(socket)
    expect tab.is_visible("{socket}: sound, 1 of 3 weeks grown. Meals: enough.")
  }

  fly_weeks(tab, 6)
  expect date(tab) == "Year 1 · Summer 2"
  expect gaps(tab) == ["Right leg 2", "Left leg 1", "Right leg 1"]
  fly_weeks(tab, 1)
  expect gaps(tab).is_empty()
  fly_weeks(tab, 1)
  expect date(tab) == "Year 1 · Summer 4" and gaps(tab) == first_three
}

test "Escape leaves a slow molter its one feather" {
  tab = open_tab("/")
  tab.click("Look at Fern")
  tab.click("Molt now")
  expect tab.is_visible("Start Fern's molt?")
  expect tab.is_visible("1 feather falls now, and it costs 6 food.")
  tab.press("escape")
  expect not tab.is_visible("Start Fern's molt?")
  expect larder(tab) == "Larder 24 of 40" and gaps(tab).is_empty()
}

test "Molt now needs 6 in the larder" {
  tab = open_game(Game { ..Game(1), larder: 5 })
  tab.click("Look at Plum")
  expect tab.is_disabled("Molt now")
  save_elsewhere(tab, Game { ..Game(1), larder: 6 })
  start_molt(tab, "Plum")
  expect larder(tab) == "Larder 0 of 40" and gaps(tab).size == 3
}

test "each close-up has its own caption, and three molts leave too little for a clutch" {
  set_time_limit(120s)
  tab = open_game(Game(1))
  start_molt(tab, "Soot")
  tab.click("Left arm 1")
  expect tab.texts(css(".caption")) == ["Left arm 1: empty. A new feather starts this week."]
  tab.click("Look at Plum")
  expect tab.texts(css(".caption"))[0].starts_with("Left arm 7 falls next.")

  start_molt(tab, "Plum")
  tab.click("Nest")
  expect larder(tab) == "Larder 12 of 40" and tab.is_enabled("Lay a clutch for 12 food")
  tab.click("Flock")
  start_molt(tab, "Fern")
  tab.click("Nest")
  expect larder(tab) == "Larder 6 of 40" and tab.is_visible("The larder has too little food.")
}

test "Molt now is disabled for a chick that's 2 weeks old" {
  var game = easy_round(8)
  add_chick(edit game, 0, 1)
  for _ in 0..2 { game.fly_week() }
  tab = open_game(Game { ..game, larder: 40 })
  tab.click("Look at Pip")
  expect tab.is_disabled("Molt now")
  tab.click("Look at Plum")
  expect tab.is_enabled("Molt now")
}

test "Molt now is disabled for everyone while a week is being flown" {
  tab = open_game(easy_round(8))
  tab.click("Look at {each("Soot", "Plum", "Fern")}")
  expect tab.is_enabled("Molt now")
  tab.click("Fly the week")
  expect tab.is_disabled("Molt now")
}

test "Molt now is disabled in the middle of a molt, and the close-up says why" {
  tab = open_game(Game(1))
  expect not tab.is_visible("Soot is molting already.")
  start_molt(tab, "Soot")
  expect tab.is_disabled("Molt now") and tab.is_visible("Soot is molting already.")
  fly_weeks(tab, 1)
  tab.click("Look at Fern")
  expect tab.is_disabled("Molt now") and tab.is_visible("Fern is molting already.")
}

test "a molt that two tabs agree to is paid for once" {
  set_time_limit(120s)
  (one, other) = (open_game(Game(1)), open_tab("/"))
  for tab in [one, other] { tab.click("Molt now") }
  for tab in [one, other] { tab.click("Molt") }
  for tab in [one, other] {
    expect larder(tab) == "Larder 18 of 40"
    expect gaps(tab) == ["Left arm 1", "Left arm 2", "Left arm 3"]
  }
}
