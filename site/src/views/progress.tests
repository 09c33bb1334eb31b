import test_tabs { css, wait }
import ../playing { date, easy_round, fly_weeks, open_game }
import ../rules/animal { Animal }
import ../rules/game { Game }
import ../rules/genes { Genes }

with test_tabs

// Four well-bred chicks, which have had three weeks in the nest and 23 in the air.
fn nearly_won() -> Game {
  var game = easy_round(14)
  founder = copy game.flock[0]
  fine = Genes { ..genes.slow_molter, reach: 120, nerve: :sure }
  game.flock = List.filled_by(
    4,
    i => Animal.hatchling(i, ["Pip", "Wisp", "Flint", "Moss"][i], fine, founder, founder),
  )
  for _ in 0..26 { game.fly_week() }
  game
}

test "a goal is cheered when the flight lands, and the next one is offered" {
  tab = open_game(easy_round(8))
  tab.click("Fly the week")
  expect tab.is_visible("Next: Off the ground") and not tab.is_visible("Goal met: Off the ground")
  tab.click("Skip")
  expect tab.is_visible("Next: A perfect feather") and tab.is_visible("Goal met: Off the ground")
  tab.click("Goals")
  expect tab.texts(css(".met b")) == ["Off the ground"]
}

test "the 24th week aloft wins, and stops a season's flight" {
  set_time_limit(120s)
  tab = open_game(nearly_won())
  expect tab.texts(css(".family small")) == ["Pip 23", "Wisp 23", "Flint 23", "Moss 23"]
  expect not tab.is_visible("Keep flying")
  tab.click("Fly the season")
  wait(7s)
  tab.click("Keep flying")
  expect date(tab) == "Year 2 · Spring 4" and tab.is_visible("Your family flew all year")
}

test "a new game is confirmed first, and ends a flight that's under way" {
  tab = open_game(Game { ..easy_round(8), week: 7 })
  tab.click("New game")
  tab.click("Cancel")
  expect date(tab) == "Year 1 · Summer 2"
  tab.click("Fly the season")
  tab.click("New game")
  tab.click("Start over")
  expect date(tab) == "Year 1 · Spring 1" and not tab.is_visible("Skip")
}

test "the guide opens and closes" {
  tab = open_game(Game(1))
  tab.click("How to play")
  expect tab.is_visible("Keeping microraptors")
  tab.click("Back to the forest")
  expect not tab.is_visible("Keeping microraptors")
}
