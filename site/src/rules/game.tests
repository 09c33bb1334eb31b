// It takes a glide of 46 m in a drop of 13, which is 3.54 to 1.
test "at first, the last gap is too wide for Fern" {
  expect Game(1).forecast().outings.map(outing => outing.is_grounded()) == [false, false, true]
}

test "a week gathers food, serves it and stores the rest" {
  var game = Game(1)
  game.perches.place(Perch { tree: :larch, height: 6 })
  forecast = game.forecast()
  expect forecast.gathered == 7 + 6 + 4
  expect forecast.outings.map(outing => outing.portion) == [4, 5, 5]

  game.fly_week()
  expect (game.week, game.larder) == (1, 24 + 17 - 14)
  expect game.flock.all(member => member.weeks_aloft == 1)

  game.perches.remove(:larch)
  game.fly_week()
  expect game.flock.map(member => member.weeks_aloft) == [2, 2, 0]
}

test "an empty larder weakens growing feathers, whatever was planned" {
  var game = Game { ..Game(1), larder: 0, perches: Perches([]) }
  game.plan_meal(2, :feast)
  for _ in 0..3 { game.fly_week() }
  expect game.flock.map(member => member.plumage.weak_count()) == [3, 0, 2]
}

test "a game reads back as it was saved" {
  var game = Game(1)
  for _ in 0..5 { game.fly_week() }
  expect json.try_decode<Game>(json.encode(game)) == game
}
