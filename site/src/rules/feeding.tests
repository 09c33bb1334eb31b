// What a game's week gathers and serves, and the feathers that grow on it.
import ../samples { easy_round, perches_at, with_perches }
import ./feather { Feather, Meal }
import ./forest { Perches }
import ./game { Forecast, Game, Larder }

test "the perches gather by the season of the week that's flown" {
  perches = perches_at([(:yew, 16), (:cypress, 8)])
  gathered = [5, 6, 12, 23, 24].map(week => Game { ..Game(1), week, perches }.forecast().gathered)
  expect gathered == [18 + 7, 10 + 4, 8 + 6, 4 + 9, 18 + 7]
}

test "an empty larder weakens growing feathers, whatever was planned" {
  var game = Game { ..Game(1), larder: 0, perches: Perches([]) }
  game.plan_meal(2, :feast)
  for _ in 0..3 { game.fly_week() }
  expect game.flock.map(member => member.plumage.weak_count()) == [3, 0, 2]
}

// With no perches, each animal walks the whole ring and needs 7. Fern is served first, and its
// first gap is in socket 13.
test "a feather grows on the meal that was served, and not on the feast that was planned" {
  (larder, served) = each((23, Meal.feast), (22, :enough), (13, :enough), (7, :enough), (6, :lean))
  var game = with_perches([])
  game.fly_week()
  game.larder = larder
  game.plan_meal(2, :feast)
  game.fly_week()
  expect game.flock[2].plumage.feathers[13] == Feather { bands: [served] }
}

// The first week of a new game, with this larder, these perches, and plans for Soot, Plum and Fern.
fn first_week(larder: Larder, perches: Perches, plans: [Meal]) -> Forecast {
  var game = Game { ..Game(1), larder, perches }
  for id, plan in plans { game.plan_meal(id, plan) }
  game.forecast()
}

fn portions(week: Forecast) -> List<Int> { week.outings.map(outing => outing.portion) }

fn hungry_names(week: Forecast) -> List<Text> {
  week.outings.filter(outing => outing.meal() == :lean).map(outing => outing.animal.name)
}

test "putting two animals on lean meals saves the third" {
  perches = perches_at([(:redwood, 10)])
  week = first_week(0, perches, [:lean, :enough, :lean])
  expect week.gathered == 6 and week.outings.map(outing => outing.appetite.need) == [4, 6, 8]
  expect portions(week) == [0, 6, 0] and hungry_names(week) == ["Soot", "Fern"]
  expect portions(first_week(4, perches, [:enough; 3])) == [0, 2, 8]
}

test "an animal that can't have a whole meal is passed over for an older one that can" {
  perches = easy_round(5).perches
  week = first_week(0, perches, [:enough; 3])
  expect week.gathered == 9 and week.outings.map(outing => outing.appetite.need) == [4, 5, 5]
  expect portions(week) == [4, 0, 5] and hungry_names(week) == ["Plum"]
  expect portions(first_week(1, perches, [:enough; 3])) == [0, 5, 5]
  expect portions(first_week(7, perches, [:feast; 3])) == [4, 5, 7]
}
