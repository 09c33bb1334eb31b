import test_tabs { css, role, wait }
import ../playing { attributes, open_game, serve }
import ../rules/game { Game }
import ../samples { east_gale, easy_round, spring_in }

with test_tabs

// These perches take 2.09 to 1, and Plum's molt has three weeks at 2.06, 1.87 and 2.08.
test "the year ahead marks the weeks on the ground, and follows the meal" {
  tab = open_game(easy_round(10))
  year = "tbody tr:nth-child(2) .year"
  expect tab.count(css("{year} .grounded")) == 3 and tab.count(css("{year} .growing")) == 10
  expect tab.attribute(css("{year} .grounded:nth-child(12)"), "data-tip") == "Summer 6: 1.8 to 1"
  expect tab.attribute(css("{year} :nth-child(12)"), "style")?.contains("100% 32%") == true
  serve(tab, "Plum", :feast)
  expect tab.count(css("{year} .grounded")) == 1
}

test "the keyboard can read a week of the year ahead" {
  tab = open_game(easy_round(10))
  tab.focus(css("[aria-label=\"Plum's meal\"] button:last-child"))
  tab.press("tab")
  for _ in 0..11 { tab.press("right") }
  wait(500ms)
  expect tab.texts(role(:tooltip)) == ["Summer 6: 1.8 to 1"]
}

// Seed 1 has two west breezes, then two east breezes, and then an east gale.
test "windy weeks are marked by their direction, and their tips end with the wind" {
  set_time_limit(120s)
  tab = open_game(Game { ..easy_round(8), week: 27 })
  expect attributes(tab, "tbody tr:nth-child(1) .year .west", "data-tip") == [
    "Spring 4: 4.0 to 1, west breeze",
    "Summer 5: 4.0 to 1, west breeze",
    "Summer 6: 4.0 to 1, west breeze",
  ]
  expect attributes(tab, "tbody tr:nth-child(1) .year .east", "data-tip") == [
    "Autumn 3: 4.0 to 1, east breeze",
    "Autumn 4: 4.0 to 1, east breeze",
    "Winter 1: 4.0 to 1, east breeze",
    "Winter 2: 4.0 to 1, east breeze",
    "Spring 2: 4.0 to 1, east gale",
    "Spring 3: 3.3 to 1, east gale",
  ]
  expect tab.count(css(".legend .east, .legend .west")) == 2
}

// The second gap takes 23 m in a drop of 8, which a gale makes 34.5 m.
test "each bar is grounded by its own week's wind" {
  set_time_limit(120s)
  tab = open_game(spring_in(east_gale, [(:ginkgo, 10), (:redwood, 13), (:larch, 10)]))
  expect attributes(tab, "tbody tr:nth-child(2) .year span", "aria-label")[..2]
    == ["Spring 3: 3.6 to 1, east gale, grounded", "Spring 4: 3.6 to 1"]
}
