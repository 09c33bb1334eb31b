import test_tabs { css, wait }
import ../playing { Screen, fly_weeks, larder_line, open_game, saved_game, serve }
import ../rules/game { Game }
import ../samples { easy_round, perches_at }

with test_tabs

test "the table gives each animal's week, and counts the weeks that it stays aloft" {
  tab = open_game(Game(1))
  expect tab.texts(css(".name small"))
    == ["Glides, but lands low", "Glides all the way", "Climbs down at 1 gap"]
  expect tab.texts(css(".glide")) == ["4.0", "3.6", "3.3"]
  expect tab.texts(css(".segmented button"))[6..] == ["Lean 3", "Enough 6", "Feast 8"]
  fly_weeks(tab, 1)
  expect tab.texts(css(".aloft")) == ["1 wk", "1 wk", "0 wk"]
  expect tab.texts(css(".glide")) == ["4.0", "3.6", "2.9"]
}

test "once the table is sorted, a row's buttons act on the animal that it names" {
  tab = open_game(Game(1), screen: Screen(:mouse, 1366, 860))
  tab.click(css("th button", text: "Glide"))
  expect tab.texts(css(".name b")) == ["Fern", "Plum", "Soot"]
  tab.click(css("tbody tr:first-child button", text: "Feast 8"))
  expect larder_line(tab) == "+13 gathered, −17 eaten, 20 left"
  expect saved_game(tab).flock.map(member => member.plan) == [:enough, :enough, :feast]
  tab.click(css("tbody tr:first-child .name"))
  expect tab.texts(css(".specimen h2")) == ["Fern"]
}

test "on a phone, a press on a name scrolls down to its close-up" {
  tab = open_game(Game(1), screen: Screen(:mouse, 390, 800))
  tab.hover("Look at Plum")
  expect tab.bounding_box(css(".specimen")).y > 800.0
  tab.click("Look at Plum")
  wait(1s)
  name = tab.bounding_box(css(".specimen h2"))
  expect tab.bounding_box(css(".specimen")).y > -1.0 and name.y + name.height < 800.0
  expect tab.texts(css(".specimen h2")) == ["Plum"]
}

test "a lean week is warned of, and marks the feather that grew in it" {
  tab = open_game(easy_round(8))
  serve(tab, "Fern", :lean)
  expect tab.has_text(css(".larder"), "−11 eaten") and tab.has_text(css(".advice"), "All clear")
  fly_weeks(tab, 1)
  expect tab.is_visible("Fern will go hungry, and grow weak feathers.")
  fly_weeks(tab, 1)
  serve(tab, "Fern", :feast)
  fly_weeks(tab, 2)
  tab.click("Look at Fern")
  tab.click("Right arm 7")
  expect tab.is_visible("Right arm 7: weak, 92% long. Meals: lean, feast, feast.")
  tab.click("Right arm 6")
  expect tab.is_visible("Right arm 6: sound, 2 of 3 weeks grown. Meals: feast, feast.")
}

test "an empty larder is warned of" {
  tab = open_game(Game { ..easy_round(5), larder: 0 })
  expect tab.has_text(css(".advice"), "The larder can't cover these meals.")
  expect tab.has_text(css(".larder"), "+9 gathered, −9 eaten, 0 left")
}

test "a crash is named, and ends the run of weeks aloft" {
  var game = easy_round(8)
  game.fly_week()
  game.perches = perches_at([(:redwood, 5)])
  tab = open_game(game)
  expect tab.texts(css(".name small"))
    == ["Crashes in the ferns", "Glides all the way", "Climbs down at 2 gaps"]
  fly_weeks(tab, 1)
  expect tab.texts(css(".aloft")) == ["0 wk", "2 wk", "0 wk"]
}
