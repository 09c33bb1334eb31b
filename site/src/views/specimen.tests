import test_tabs { css, open_tab }
import ../playing { fly_weeks, lay_and_hatch, open_game, save_elsewhere }
import ../rules/game { Game }
import ../samples { add_chick, easy_round }

with test_tabs

test "the close-up gives the figures for Soot's wings, and each feather's story" {
  tab = open_tab("/")
  expect tab.texts(css(".figures b")) == ["92%", "100%", "4.0 : 1"]
  expect tab.texts(css(".figures small")) == ["0 weak", "level", "it thinks 4.6"]
  tab.click("Right leg 2")
  expect tab.is_visible("Right leg 2: sound, 90% long. Meals: enough, enough, enough.")
}

// Plum has shed both arms' tips and one more on the left. That costs 6 for roll and 7 for pitch.
test "the close-up follows a molt in the animal's own order" {
  var game = easy_round(10)
  for _ in 0..9 { game.fly_week() }
  tab = open_game(game)
  tab.click("Look at Plum")
  expect tab.texts(css(".figures b")) == ["68%", "87%", "2.6 : 1"]
  expect tab.count(css(".molt .gap:nth-child(-n+3)")) == 3
  expect tab.attribute(css(".molt .next"), "aria-label") == "Right arm 6"
  expect tab.has_text(css(".caption"), "Right arm 6 falls next.")
}

// Its first feathers are all one size for their sockets, so it's level.
test "a hatchling has no balance and no feather to fall, until its first ones grow" {
  set_time_limit(120s)
  tab = open_game(Game(1))
  lay_and_hatch(tab, 2)
  expect tab.texts(css(".figures > :nth-child(2) dd > *")) == ["—", "no feathers"]
  expect tab.texts(css(".caption")) == ["Its first feathers start this week."]

  fly_weeks(tab, 1)
  expect tab.count(css(".molt .growing")) == 24
  expect tab.texts(css(".figures > :nth-child(2) dd > *")) == ["100%", "level"]
}

// The chick is followed from the egg to the end of its first molt.
test "at every age, the close-up speaks only of feathers that the animal has" {
  set_time_limit(180s)
  var game = easy_round(8)
  add_chick(edit game, 0, 1)
  tab = open_game(game)
  tab.click("Look at {game.flock[3].name}")
  while game.flock[3].plumage.molts_finished == 0 {
    save_elsewhere(tab, game)
    has_feathers = tab.count(css(".molt .gap")) < 24
    expect has_feathers == (game.flock[3].age > 0)
    expect tab.texts(css(".figures b"))[1].ends_with("%") == has_feathers
    expect (tab.texts(css(".figures small"))[1] == "no feathers") == not has_feathers

    // The caption and the strip's marker name the same feather, and it's one that's there.
    expect tab.count(css(".molt .next")) == Int(has_feathers)
    expect tab.count(css(".molt .next.gap")) == 0
    falling = tab.texts(css(".caption"))[0].cut_text(" falls next.")
    expect (falling.1 is not none) == has_feathers
    if has_feathers {
      expect tab.attribute(css(".molt .next"), "aria-label") == falling.0
    }

    game.fly_week()
  }
}

test "a release is confirmed first, and the last pair stays" {
  tab = open_game(easy_round(10))
  tab.click("Release Soot")
  tab.click("Keep")
  expect tab.texts(css(".name b")) == ["Soot", "Plum", "Fern"]
  tab.click("Release Soot")
  tab.click("Release")
  expect tab.texts(css(".name b")) == ["Plum", "Fern"] and tab.is_disabled("Release Plum")
}
