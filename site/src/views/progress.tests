import test_tabs { css, wait }
import ../playing { date, fly_weeks, lay_and_hatch, open_game, save_elsewhere }
import ../rules/game { Game }
import ../samples { easy_round, rider, well_bred_chick }

with test_tabs

// Four well-bred chicks, which have had three weeks in the nest and 23 in the air.
fn nearly_won() -> Game {
  var game = Game { ..easy_round(14), flock: List.filled_by(4, id => well_bred_chick(id)) }
  for _ in 0..26 { game.fly_week() }
  game
}

test "a goal is cheered when the flight lands, and the next one is offered" {
  tab = open_game(easy_round(8))
  tab.click("Fly the week")
  expect tab.is_visible("Next: Off the ground") and not tab.is_visible("Goal met: Off the ground")
  tab.click("Skip")
  expect tab.is_visible("Next: A perfect feather") and tab.is_visible("Goal met: Off the ground")
  tab.click("Goals")
  expect tab.texts(css(".met b")) == ["Off the ground"]
}

test "the panel has four places, and a chick takes the first" {
  tab = open_game(Game(1))
  expect tab.texts(css(".family small")) == ["Unhatched"; 4]
  expect tab.is_visible("A family is 4 of your chicks, each 24 weeks aloft.")
  lay_and_hatch(tab, 1)
  expect tab.texts(css(".family small")) == ["Pip 0", "Unhatched", "Unhatched", "Unhatched"]
}

test "the 24th week aloft wins, and stops a season's flight" {
  set_time_limit(120s)
  tab = open_game(nearly_won())
  expect tab.texts(css(".family small")) == ["Pip 23", "Wisp 23", "Flint 23", "Moss 23"]
  expect not tab.is_visible("Keep flying")
  tab.click("Fly the season")
  wait(7s)
  expect tab.texts(css(".victory .family small")) == ["Pip 24", "Wisp 24", "Flint 24", "Moss 24"]
  tab.click("Keep flying")
  expect date(tab) == "Year 2 · Spring 4" and tab.is_visible("Next: Storm riders")
}

// Seed 1 has an east gale in week 49. Pip has the longest run, but the fewest gales.
test "after the win, the panel has the highest counts, and says when the gales are ridden out" {
  set_time_limit(120s)
  flock = [rider(0, 30, 2), rider(1, 0, 7), rider(2, 0, 9), rider(3, 0, 7), rider(4, 0, 8)]
  tab = open_game(Game(1))

  // A win that comes as another tab's move is cheered too.
  save_elsewhere(tab, Game { ..easy_round(8), week: 49, flock, goals_met: [:year_aloft] })
  tab.click("Keep flying")
  expect tab.texts(css(".next-goal :is(h3, p)")) == [
    "Next: Storm riders",
    "Have four of your chicks each fly 8 gale weeks without touching the ground.",
  ]

  expect tab.texts(css(".family small")) == ["Flint 9", "Ember 8", "Wisp 7", "Moss 7"]
  expect tab.is_visible("Each chick's gale weeks since it last touched the ground.")
  expect tab.count(css("progress[max='8']")) == 4
  fly_weeks(tab, 1)
  expect tab.texts(css(".next-goal h3")) == ["Your family rode out the gales"]
  expect tab.texts(css(".family small")) == ["Flint 10", "Ember 9", "Wisp 8", "Moss 8"]
  expect tab.is_visible("Goal met: Storm riders")
  tab.click("Goals")
  expect tab.texts(css(".goals b")).last() == "Storm riders"
}

// Eight gale weeks can come in as few as 16.
test "riding out the gales before the win leaves the panel on the win" {
  flock = List.filled_by(4, id => rider(id, 8, 8))
  goals_met = Goal.all.filter(goal => goal != :year_aloft)
  tab = open_game(Game { ..easy_round(8), week: 70, flock, goals_met })
  expect tab.texts(css(".next-goal h3")) == ["Next: Airborne all year"]
  expect tab.texts(css(".family small")) == ["Pip 16", "Wisp 16", "Flint 16", "Moss 16"]
}
