// A game's saved text.
import json
import ./game { Game }

test "a game reads back as it was saved" {
  var game = Game(1)
  for _ in 0..5 { game.fly_week() }
  expect json.try_decode<Game>(json.encode(game)) == game
}

test "a game that was saved without its clear weeks still loads, and keeps its goals" {
  game = Game { ..Game(1), clear_weeks: 2, goals_met: [:week_aloft] }
  saved = json.encode(game).replace(`"clear_weeks":2,`, "")
  expect json.try_decode<Game>(saved) == Game { ..game, clear_weeks: 0 }
}
