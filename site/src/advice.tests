import ./playing { easy_round }
import ./rules/forest { Perch, Perches, Tree }

fn texts(game: Game) -> List<Text> { about(game, game.forecast()).map(note => note.text) }

// These perches gather 9, and the flock eats 14.
test "a draining larder is warned of a week ahead" {
  expect not texts(Game { ..easy_round(5), larder: 10 }).any(text => text.contains("larder"))
  expect texts(Game { ..easy_round(5), larder: 9 })
    == ["At this rate, the larder runs out next week."]
}

test "perches that are too high are the thing to lower" {
  expect texts(easy_round(21)) == [
    "Soot, Plum and Fern will touch the ground. Lower the perch that's out of reach, or narrow the gap.",
  ]
}

// Over the 35 m to the cypress, Soot drops 1.1 m more than it expects to.
test "a crash in the ferns is warned of, and a higher perch is the remedy" {
  perches = Perches([Tree.ginkgo, :cypress, :nutmeg].map(tree => Perch { tree, height: 5 }))
  game = Game { ..Game(1), perches }
  expect texts(game) == [
    "Soot will touch the ground. A bold glider falls short, so raise its perch clear of the ferns.",
  ]
}

// Fern is served first and has enough, and Plum has no feathers growing.
test "weak feathers are warned of when the food runs short of the plan" {
  var game = easy_round(5)
  for _ in 0..2 { game.fly_week() }
  game.larder = 2
  expect texts(game).has("Soot will go hungry, and grow weak feathers.")
}
