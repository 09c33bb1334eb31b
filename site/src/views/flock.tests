import test_tabs { css, role, wait }
import ../playing { Screen, attributes, fly_weeks, larder_line, open_game, saved_game, serve }
import ../rules/game { Game }
import ../samples { east_gale, easy_round, perches_at, spring_in }

with test_tabs

test "the table gives each animal's week, and counts the weeks that it stays aloft" {
  tab = open_game(Game(1))
  expect tab.texts(css(".name small"))
    == ["Glides, but lands low", "Glides all the way", "Climbs down at 1 gap"]
  expect tab.texts(css(".glide")) == ["4.0", "3.6", "3.3"]
  expect tab.texts(css(".segmented button"))[6..] == ["Lean 3", "Enough 6", "Feast 8"]
  fly_weeks(tab, 1)
  expect tab.texts(css(".aloft")) == ["1 wk", "1 wk", "0 wk"]
  expect tab.texts(css(".glide")) == ["4.0", "3.6", "2.9"]
}

test "once the table is sorted, a row's buttons act on the animal that it names" {
  tab = open_game(Game(1), screen: Screen(:mouse, 1366, 860))
  tab.click(css("th button", text: "Glide"))
  expect tab.texts(css(".name b")) == ["Fern", "Plum", "Soot"]
  tab.click(css("tbody tr:first-child button", text: "Feast 8"))
  expect larder_line(tab) == "+13 gathered, −17 eaten, 20 left"
  expect saved_game(tab).flock.map(member => member.plan) == [:enough, :enough, :feast]
  tab.click(css("tbody tr:first-child .name"))
  expect tab.texts(css(".specimen h2")) == ["Fern"]
}

test "on a phone, a press on a name scrolls down to its close-up" {
  tab = open_game(Game(1), screen: Screen(:mouse, 390, 800))
  tab.hover("Look at Plum")
  expect tab.bounding_box(css(".specimen")).y > 800.0
  tab.click("Look at Plum")
  wait(1s)
  name = tab.bounding_box(css(".specimen h2"))
  expect tab.bounding_box(css(".specimen")).y > -1.0 and name.y + name.height < 800.0
  expect tab.texts(css(".specimen h2")) == ["Plum"]
}

test "a lean week is warned of, and marks the feather that grew in it" {
  tab = open_game(easy_round(8))
  serve(tab, "Fern", :lean)
  expect tab.has_text(css(".larder"), "−11 eaten") and tab.has_text(css(".advice"), "All clear")
  fly_weeks(tab, 1)
  expect tab.is_visible("Fern will go hungry, and grow weak feathers.")
  fly_weeks(tab, 1)
  serve(tab, "Fern", :feast)
  fly_weeks(tab, 2)
  tab.click("Look at Fern")
  tab.click("Right arm 7")
  expect tab.is_visible("Right arm 7: weak, 92% long. Meals: lean, feast, feast.")
  tab.click("Right arm 6")
  expect tab.is_visible("Right arm 6: sound, 2 of 3 weeks grown. Meals: feast, feast.")
}

// These perches take 2.09 to 1, and Plum's molt has three weeks at 2.06, 1.87 and 2.08.
test "the year ahead marks the weeks on the ground, and follows the meal" {
  tab = open_game(easy_round(10))
  year = "tbody tr:nth-child(2) .year"
  expect tab.count(css("{year} .grounded")) == 3 and tab.count(css("{year} .growing")) == 10
  expect tab.attribute(css("{year} .grounded:nth-child(12)"), "data-tip") == "Summer 6: 1.8 to 1"
  expect tab.attribute(css("{year} :nth-child(12)"), "style")?.contains("100% 32%") == true
  serve(tab, "Plum", :feast)
  expect tab.count(css("{year} .grounded")) == 1
}

test "an empty larder is warned of" {
  tab = open_game(Game { ..easy_round(5), larder: 0 })
  expect tab.has_text(css(".advice"), "The larder can't cover these meals.")
  expect tab.has_text(css(".larder"), "+9 gathered, −9 eaten, 0 left")
}

test "a crash is named, and ends the run of weeks aloft" {
  var game = easy_round(8)
  game.fly_week()
  game.perches = perches_at([(:redwood, 5)])
  tab = open_game(game)
  expect tab.texts(css(".name small"))
    == ["Crashes in the ferns", "Glides all the way", "Climbs down at 2 gaps"]
  fly_weeks(tab, 1)
  expect tab.texts(css(".aloft")) == ["0 wk", "2 wk", "0 wk"]
}

test "the keyboard can read a week of the year ahead" {
  tab = open_game(easy_round(10))
  tab.focus(css("[aria-label=\"Plum's meal\"] button:last-child"))
  tab.press("tab")
  for _ in 0..11 { tab.press("right") }
  wait(500ms)
  expect tab.texts(role(:tooltip)) == ["Summer 6: 1.8 to 1"]
}

// Seed 1 has two west breezes, then two east breezes, and then an east gale.
test "windy weeks are marked by their direction, and their tips end with the wind" {
  set_time_limit(120s)
  tab = open_game(Game { ..easy_round(8), week: 27 })
  expect attributes(tab, "tbody tr:nth-child(1) .year .west", "data-tip") == [
    "Spring 4: 4.0 to 1, west breeze",
    "Summer 5: 4.0 to 1, west breeze",
    "Summer 6: 4.0 to 1, west breeze",
  ]
  expect attributes(tab, "tbody tr:nth-child(1) .year .east", "data-tip") == [
    "Autumn 3: 4.0 to 1, east breeze",
    "Autumn 4: 4.0 to 1, east breeze",
    "Winter 1: 4.0 to 1, east breeze",
    "Winter 2: 4.0 to 1, east breeze",
    "Spring 2: 4.0 to 1, east gale",
    "Spring 3: 3.3 to 1, east gale",
  ]
  expect tab.count(css(".legend .east, .legend .west")) == 2
}

// The second gap takes 23 m in a drop of 8, which a gale makes 34.5 m.
test "each bar is grounded by its own week's wind" {
  set_time_limit(120s)
  tab = open_game(spring_in(east_gale, [(:ginkgo, 10), (:redwood, 13), (:larch, 10)]))
  expect attributes(tab, "tbody tr:nth-child(2) .year span", "aria-label")[..2]
    == ["Spring 3: 3.6 to 1, east gale, grounded", "Spring 4: 3.6 to 1"]
}
