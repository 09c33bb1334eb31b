import test_tabs { css }
import ../playing { date, open_game }
import ../rules/game { Game }
import ../samples { easy_round }

with test_tabs

test "the guide opens and closes" {
  tab = open_game(Game(1))
  tab.click("How to play")
  expect tab.is_visible("Keeping microraptors")
  expect tab.has_text(css(".guide"), "An east wind is against the flock on the way out")
  expect tab.has_text(css(".guide"), "press “Molt now” in the close-up, which costs 6 food")
  tab.click("Back to the forest")
  expect not tab.is_visible("Keeping microraptors")
}

test "a new game is confirmed first, and ends a flight that's under way" {
  tab = open_game(Game { ..easy_round(8), week: 7 })
  tab.click("New game")
  tab.click("Cancel")
  expect date(tab) == "Year 1 · Summer 2"
  tab.click("Fly the season")
  tab.click("New game")
  tab.click("Start over")
  expect date(tab) == "Year 1 · Spring 1" and not tab.is_visible("Skip")
}

test "a new game's close-up is Soot's, whoever was selected" {
  tab = open_game(Game(1))
  tab.click("Look at Fern")
  expect tab.texts(css(".specimen h2")) == ["Fern"]
  tab.click("New game")
  tab.click("Start over")
  expect tab.texts(css(".specimen h2")) == ["Soot"]
}
