import ../rules/molt_order { MoltOrder }
import ../rules/plumage { Plumage }

fn trim_without(gaps: [Socket]) -> Text {
  order = MoltOrder {
    sockets: gaps + molt_order.in_pairs.sockets.filter(socket => not gaps.has(socket)),
  }

  var plumage = Plumage(order, Feather.grown_on(:feast))
  for _ in gaps { plumage.shed_next() }
  trim(Wings(plumage, 100))
}

test "an animal is said to lean toward its gaps" {
  expect trim_without([]) == "level"
  expect trim_without([6]) == "rolls left" and trim_without([13]) == "rolls right"
  expect trim_without([6, 13]) == "nose drops" and trim_without([18, 23]) == "tail sags"
}

// Seed 1 has a west breeze in weeks 26 and 27, and an east gale in weeks 49 and 50.
test "a calm week counts down to the next spell" {
  expect [0, 24, 25, 26, 27, 28, 46, 50].map(week => wind_report(Game { ..Game(1), week })) == [
    "Calm. West breeze in 26 weeks",
    "Calm. West breeze in 2 weeks",
    "Calm. West breeze in 1 week",
    "West breeze",
    "West breeze",
    "Calm. West breeze in 6 weeks",
    "Calm. East gale in 3 weeks",
    "East gale",
  ]
}

test "a new game's first breeze comes in just the 24 to 28 weeks that it names" (seed: u32) {
  set_time_limit(120s)
  var game = Game(seed)
  foretold = wind_report(game)
  while game.wind() is none { game.fly_week() }
  expect 24 <= game.week <= 28 and wind_report(game) is "East breeze" | "West breeze"
  expect foretold == "Calm. {wind_report(game)} in {game.week} weeks"
}
