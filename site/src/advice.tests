import ./rules/animal { Animal }
import ./rules/feather { Meal }
import ./rules/forest { Perches, Tree }
import ./rules/genes { Genes }
import ./samples {
  add_chick, all_at, east_breeze, east_gale, easy_round, spring_in, west_breeze, west_gale,
  with_perches,
}

fn texts(game: Game) -> List<Text> { about(game, game.forecast()).map(note => note.text) }

// These perches gather 9, and the flock eats 14.
test "a draining larder is warned of a week ahead" {
  expect not texts(Game { ..easy_round(5), larder: 10 }).any(text => text.contains("larder"))
  expect texts(Game { ..easy_round(5), larder: 9 })
    == ["At this rate, the larder runs out next week."]
}

test "perches that are too high are the thing to lower" {
  expect texts(easy_round(21))
    == ["Soot, Plum and Fern will touch the ground. Lower the Ginkgo perch to 14 m."]
}

// Over the 35 m to the cypress, Soot drops 1.1 m more than it expects to.
test "a crash in the ferns is warned of, and a higher perch is the remedy" {
  game = with_perches(all_at(5, [:ginkgo, :cypress, :nutmeg]))
  expect texts(game) == ["Soot will touch the ground. Raise the Cypress perch to 6 m."]
}

// Fern is served first and has enough, and Plum has no feathers growing.
test "weak feathers are warned of when the food runs short of the plan" {
  var game = easy_round(5)
  for _ in 0..2 { game.fly_week() }
  game.larder = 2
  expect texts(game).has("Soot will go hungry, and grow weak feathers.")
}

fn first_words(heights: [(Tree, Int)]) -> Text { texts(with_perches(heights))[0] }

test "a perch that's out of reach is the thing to lower, even with one to spare" {
  expect first_words([(:ginkgo, 21), (:redwood, 10)])
    == "Soot, Plum and Fern will touch the ground. Lower the Ginkgo perch to 14 m."
  expect first_words([(:ginkgo, 14), (:redwood, 10)])
    == "Fern will touch the ground. Click a trunk between Redwood and Roost to hang a perch."
}

// In the second, Soot crashes before the larch, and any higher perch there grounds Fern.
test "a perch is to be raised only if that grounds nobody else" {
  expect first_words([(:redwood, 5), (:larch, 10)])
    == "Soot will touch the ground. Raise the Redwood perch to 6 m."
  expect first_words([(:ginkgo, 12), (:larch, 5)])
    == "Soot will touch the ground. Click a trunk between Ginkgo and Larch to hang a perch."
}

test "a gap that no height or spare perch can mend is too wide" {
  expect first_words([(:yew, 5), (:ginkgo, 5), (:plum_pine, 5)])
    == "Soot, Plum and Fern will touch the ground. The gap from Plum pine to Roost is too wide. Try other trees."
}

test "the perch at a gap's near end is raised, if the far one and a spare one won't do" {
  expect first_words([(:yew, 8), (:redwood, 5), (:larch, 8)])
    == "Soot will touch the ground. Raise the Yew perch to 13 m."
  expect first_words([(:yew, 8), (:redwood, 5)])
    == "Soot and Fern will touch the ground. Click a trunk between Yew and Redwood to hang a perch."

  mended = with_perches([(:yew, 13), (:redwood, 5), (:larch, 8)])
  expect texts(mended).is_empty() and mended.forecast().gathered == 23
}

// The ginkgo at 16 m would get Soot to the larch, but nobody could reach it from the yew.
test "the near perch isn't raised if that grounds anyone in an earlier gap" {
  expect first_words([(:yew, 6), (:ginkgo, 6), (:larch, 5)])
    == "Soot will touch the ground. The gap from Ginkgo to Larch is too wide. Try other trees."
}

test "the near perch is raised even if a later gap is too wide" {
  expect first_words([(:yew, 10), (:redwood, 5), (:cypress, 13)])
    == "Soot, Plum and Fern will touch the ground. Raise the Yew perch to 13 m."
  expect first_words([(:yew, 13), (:redwood, 5), (:cypress, 13)])
    == "Plum and Fern will touch the ground. The gap from Cypress to Roost is too wide. Try other trees."
}

// Walking the whole ring costs them 21 of the larder's 24.
test "with no perches, any trunk will do" {
  expect texts(with_perches([])) == [
    "Soot, Plum and Fern will touch the ground. Click a trunk to hang a perch.",
    "At this rate, the larder runs out next week.",
  ]
}

test "the larder's warning says to raise a perch only if nobody is grounded" {
  var too_high = Game { ..Game(1), larder: 0 }
  too_high.perches.place(Perch { tree: :ginkgo, height: 21 })
  expect texts(too_high) == [
    "Soot, Plum and Fern will touch the ground. Lower the Ginkgo perch to 14 m.",
    "The larder can't cover these meals.",
  ]

  // Only Fern is grounded here.
  expect texts(Game { ..Game(1), larder: 0 })[1..] == ["The larder can't cover these meals."]

  var feasting = Game { ..easy_round(10), larder: 0 }
  for id in 0..3 { feasting.plan_meal(id, :feast) }
  expect texts(feasting)
    == ["The larder can't cover these meals. Raise a perch, or try a richer tree."]
}

// Lean feathers in mid-molt glide 0.98 to 1. A wary animal trusts them for the 12 m from the
// roost, where it has 17 m to fall, but not for the next 11 m, where it has 12.
test "a spare perch isn't offered for a gap that has no tree in it" {
  var game = with_perches(all_at(5, [:yew, :ginkgo]))
  game.flock[0] = Animal.founder(0, "Soot", Genes { ..game.flock[0].genes, nerve: :wary })
  for week in 0..28 { game.flock[0].live_week(week, :lean, :grounded) }
  expect texts(game)[0].ends_with(" The gap from Yew to Ginkgo is too wide. Try other trees.")
}

test "a chick in the nest, which has no feathers to glide on, doesn't change the advice" {
  var game = Game(1)
  game.perches.place(Perch { tree: :ginkgo, height: 21 })
  add_chick(edit game, 0, 1)
  expect game.flock.size == 4
  expect texts(game)[0]
    == "Soot, Plum and Fern will touch the ground. Lower the Ginkgo perch to 14 m."
}

test "the fix is for this week's wind" {
  expect texts(spring_in(east_gale, [(:ginkgo, 10), (:redwood, 10), (:larch, 10)]))
    == ["Fern will touch the ground. Lower the Redwood perch to 9 m."]
  expect texts(spring_in(east_gale, [(:ginkgo, 10), (:redwood, 5), (:larch, 10)]))
    == ["Soot will touch the ground. Raise the Redwood perch to 6 m."]

  past_the_redwood = [(Tree.ginkgo, 10), (:cypress, 10), (:nutmeg, 10)]
  expect texts(spring_in(east_breeze, past_the_redwood))
    == ["Fern will touch the ground. Lower the Cypress perch to 8 m."]
  expect texts(spring_in(west_gale, past_the_redwood))
    == ["Plum and Fern will touch the ground. Lower the Nutmeg perch to 7 m."]
}

test "a spell's first week adds which way it's against them" {
  (wind, said) = each(
    (east_breeze, "An east breeze is against them on the way out."),
    (west_breeze, "A west breeze is against them on the way home."),
    (east_gale, "An east gale is against them on the way out."),
    (west_gale, "A west gale is against them on the way home."),
  )

  second_week = spring_in(wind, [(:ginkgo, 10), (:redwood, 10), (:larch, 10)])
  expect texts(Game { ..second_week, week: second_week.week - 1 }) == texts(second_week) + [said]
}

// Some of these seeds have a spell that starts just as the same wind ends, in the season before.
test "every spell is announced, in its first week and no other" {
  var back_to_back = 0
  for seed in u32(0)..50 {
    for week in 18..72 {
      (last, now, next) = (
        weather.wind_in(seed, week - 1),
        weather.wind_in(seed, week),
        weather.wind_in(seed, week + 1),
      )

      is_first =
        now is not none and next is not none and week % 6 != 5 and (last is none or week % 6 == 0)
      game = Game { ..easy_round(8), seed, week }
      expect texts(game).any(text => text.contains(" is against them ")) == is_first
      if is_first and last == now { back_to_back += 1 }
    }
  }

  expect back_to_back > 0
}

// Whether anyone touches the ground in each gap of the week's round.
fn troubles(game: Game) -> List<Bool> {
  journeys = game.forecast().outings.filter_map(outing => outing.journey)
  List.filled_by(
    game.perches.all().size + 1,
    gap => journeys.any(journey => journey.legs[gap].outcome() is :climbed | :crashed),
  )
}

// Moves the perch a meter further each time, until nobody touches the ground in these gaps of the
// week that would then be flown.
fn height_by_trial(game: Game, perch: Perch, first_gap: Int, last_gap: Int) -> Text? {
  for step in 1..=18 {
    for (verb, height) in [("Lower", perch.height - step), ("Raise", perch.height + step)] {
      if not (5 <= height <= perch.tree.top) { continue }
      var tried = copy game
      tried.perches.place(Perch { tree: perch.tree, height })
      if not troubles(tried)[first_gap..=last_gap].has(true) {
        return "{verb} the {perch.tree.label} perch to {height} m."
      }
    }
  }

  none
}

// What a player would find by trying the far perch, then a spare one, and then the near one.
fn remedy_by_trial(game: Game, gap: Int) -> Text {
  perches = game.perches.all()
  if perches.get(gap) is some(far) and height_by_trial(game, far, gap, gap) is some(words) {
    return words
  }

  places = [("Roost", 0)] + perches.map(perch => (perch.tree.label, perch.tree.x)) + [("Roost", 92)]
  ((from, start), (to, end)) = (places[gap], places[gap + 1])
  if perches.size < 3 and Tree.all.any(tree => start < tree.x < end) {
    return "Click a trunk between {from} and {to} to hang a perch."
  }

  if gap > 0 and height_by_trial(game, perches[gap - 1], 0, gap) is some(words) { return words }
  "The gap from {from} to {to} is too wide. Try other trees."
}

// Checks the advice for every height of each perch in turn.
fn expect_advice_that_works(start: Game) {
  for perch in start.perches.all() {
    var game = copy start
    for height in 5..=perch.tree.top {
      game.perches.place(Perch { ..perch, height })
      said = texts(game).filter_map(text => text.cut_text(" will touch the ground. ").1)
      expect said == match troubles(game).find(true) {
        some(gap) => [remedy_by_trial(game, gap)]
        none => []
      }
    }
  }
}

// Few rounds turn on the near perch, so these have a wide gap to a low perch, which Soot misjudges.
test "the advice for a wide gap is what trying each height would find, in any wind" {
  set_time_limit(120s)
  wind = each(none, some(east_breeze), some(west_breeze), some(east_gale), some(west_gale))
  expect_advice_that_works(
    spring_in(
      wind,
      each(
        [(Tree.yew, 8), (:redwood, 5), (:larch, 8)],
        [(Tree.yew, 6), (:ginkgo, 6), (:larch, 5)],
        [(Tree.ginkgo, 8), (:plum_pine, 8), (:nutmeg, 5)],
      ),
    )
  )
}

type Week = Int where 0 <= it <= 30
type Hung = List<Perch> where 1 <= it.size <= 3

// The flock is at some point in its molts, and may have a chick in the nest or just out of it.
test "the advice is what trying each height would find, for any flock, perches and wind" (
  seed: u32,
  weeks: Week,
  hatching_week: Week,
  meal: Meal,
  hung: Hung,
  wind: Wind?,
) {
  set_time_limit(120s)
  var game = Game(seed)
  for id in 0..3 { game.plan_meal(id, meal) }
  for week in 0..=weeks {
    game.larder = 40
    if week == hatching_week { add_chick(edit game, 0, 1) }

    if week < weeks { game.fly_week() }
  }

  expect_advice_that_works(Game {
    ..spring_in(wind, []),
    flock: game.flock,
    perches: Perches(hung),
  })
}
