import ../samples { perches_at }
import ./journey { Outcome }

// It takes a glide of 46 m in a drop of 13, which is 3.54 to 1.
test "at first, the last gap is too wide for Fern" {
  expect Game(1).forecast().outings.map(outing => outing.is_grounded()) == [false, false, true]
}

test "a week gathers food, serves it and stores the rest" {
  var game = Game(1)
  game.perches.place(Perch { tree: :larch, height: 6 })
  forecast = game.forecast()
  expect forecast.gathered == 7 + 6 + 4
  expect forecast.outings.map(outing => outing.portion) == [4, 5, 5]

  game.fly_week()
  expect (game.week, game.larder) == (1, 24 + 17 - 14)
  expect game.flock.all(member => member.weeks_aloft == 1)

  game.perches.remove(:larch)
  game.fly_week()
  expect game.flock.map(member => member.weeks_aloft) == [2, 2, 0]
}

// Soot is bold. Over the 46 m to the redwood it drops 1.5 m more than it expects to, so a perch at
// 6 m keeps it out of the ferns, and one at 5 m doesn't.
test "landing low keeps a run of weeks aloft, and a crash in the ferns ends it" {
  var game = Game { ..Game(1), week: 12 }
  for (height, outcome, run) in [
    (6, Outcome.fell_short, 1),
    (6, :fell_short, 2),
    (5, :crashed, 0),
  ] {
    game.perches = perches_at([(:redwood, height)])
    outing = game.forecast().outings[0]
    expect outing.journey?.legs.map(leg => leg.outcome()) == [outcome, :fell_short]
    expect outing.is_grounded() == (run == 0)
    game.fly_week()
    expect game.flock[0].weeks_aloft == run
  }
}
