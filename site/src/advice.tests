import ./playing { easy_round }
import ./rules/forest { Perch, Perches, Tree }

fn texts(game: Game) -> List<Text> { about(game, game.forecast()).map(note => note.text) }

// These perches gather 9, and the flock eats 14.
test "a draining larder is warned of a week ahead" {
  expect not texts(Game { ..easy_round(5), larder: 10 }).any(text => text.contains("larder"))
  expect texts(Game { ..easy_round(5), larder: 9 })
    == ["At this rate, the larder runs out next week."]
}

test "perches that are too high are the thing to lower" {
  expect texts(easy_round(21)) == [
    "Soot, Plum and Fern will touch the ground. Lower the perch that's out of reach, or narrow the gap.",
  ]
}

// Over the 35 m to the cypress, Soot drops 1.1 m more than it expects to.
test "a crash in the ferns is warned of, and a higher perch is the remedy" {
  perches = Perches([Tree.ginkgo, :cypress, :nutmeg].map(tree => Perch { tree, height: 5 }))
  game = Game { ..Game(1), perches }
  expect texts(game) == [
    "Soot will touch the ground. A bold glider falls short, so raise its perch clear of the ferns.",
  ]
}

// Fern is served first and has enough, and Plum has no feathers growing.
test "weak feathers are warned of when the food runs short of the plan" {
  var game = easy_round(5)
  for _ in 0..2 { game.fly_week() }
  game.larder = 2
  expect texts(game).has("Soot will go hungry, and grow weak feathers.")
}

// The first thing that's said in a new game that has only these perches.
fn first_words(heights: [(Tree, Int)]) -> Text {
  perches = Perches(heights.map(((tree, height)) => Perch { tree, height }))
  texts(Game { ..Game(1), perches })[0]
}

test "a perch that's out of reach is the thing to lower, even with one to spare" {
  expect first_words([(:ginkgo, 21), (:redwood, 10)])
    == "Soot, Plum and Fern will touch the ground. Lower the Ginkgo perch to 14 m."
  expect first_words([(:ginkgo, 14), (:redwood, 10)])
    == "Fern will touch the ground. Click a trunk between Redwood and Roost to hang a perch."
}

// In the second, Soot crashes before the larch, and any higher perch there grounds Fern.
test "a perch is to be raised only if that grounds nobody else" {
  expect first_words([(:redwood, 5), (:larch, 10)])
    == "Soot will touch the ground. Raise the Redwood perch to 6 m."
  expect first_words([(:ginkgo, 12), (:larch, 5)])
    == "Soot will touch the ground. Click a trunk between Ginkgo and Larch to hang a perch."
}

test "a gap that no height or spare perch can mend is too wide" {
  expect first_words([(:yew, 5), (:ginkgo, 5), (:plum_pine, 5)])
    == "Soot, Plum and Fern will touch the ground. The gap from Plum pine to Roost is too wide. Try other trees."
}
