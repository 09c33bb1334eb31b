test "at first, the last gap is too wide for anyone" {
  expect Game(1).forecast().outings.all(outing => outing.is_grounded())
}

test "a week gathers food, serves it and stores the rest" {
  var game = Game(1)
  game.perches.place(Perch { tree: :larch, height: 6 })
  forecast = game.forecast()
  expect forecast.gathered == 13 + 6 + 4
  expect forecast.outings.map(outing => outing.portion) == [4, 5, 5]

  game.fly_week()
  expect (game.week, game.larder) == (1, 24 + 23 - 14)
  expect game.flock.all(member => member.weeks_aloft == 1)

  game.perches.remove(:larch)
  game.fly_week()
  expect game.flock.all(member => member.weeks_aloft == 0)
}

test "an empty larder weakens growing feathers, whatever was planned" {
  var game = Game { ..Game(1), larder: 0, perches: Perches([]) }
  game.plan_meal(2, :feast)
  for _ in 0..3 { game.fly_week() }
  expect game.flock.map(member => member.plumage.weak_count()) == [3, 0, 2]
}

test "a game reads back as it was saved" {
  var game = Game(1)
  for _ in 0..5 { game.fly_week() }
  expect json.try_decode<Game>(json.encode(game)) == game
}
