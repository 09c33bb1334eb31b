// These play whole games, to check that the last goal can be met, and that it takes some care.
import ../samples { add_chick, east_gale, easy_round, perches_at, rider }
import ./feather { Meal }
import ./forest { Perch, Perches, Tree }
import ./game { Game }
import ./genes
import ./journey { Journey }
import ./nest

// The highest perches in these trees that leave everyone airborne, if there are any.
fn highest_perches(game: Game, trees: [Tree]) -> Perches? {
  fliers = game.flock
    .filter(member => not member.is_nestling())
    .map(member => (member.wings(), member.genes.nerve))
  var heights = trees.map(tree => tree.top)
  loop {
    perches = Perches(List.filled_by(3, i => Perch { tree: trees[i], height: heights[i] }))
    failed_legs = fliers.filter_map(
      ((wings, nerve)) => Journey(wings, nerve, perches, game.wind()).legs
        .find_where(leg => leg.touches_ground())
    )
    leg = failed_legs.first() else return perches
    if leg == 3 or heights[leg] == forest.lowest_perch { return none }
    heights[leg] -= 1
  }
}

const routes: List<[Tree; 3]> = [
  [:ginkgo, :redwood, :larch],
  [:ginkgo, :redwood, :nutmeg],
  [:plum_pine, :cypress, :nutmeg],
  [:ginkgo, :cypress, :nutmeg],
  [:yew, :plum_pine, :larch],
  [:plum_pine, :cypress, :larch],
]

fn tend(edit game: Game) {
  safe = routes.filter_map(trees => highest_perches(game, trees))
  if safe.max_by(perches => perches.food(game.season())) is some(best) { game.perches = best }
  growing_meal: Meal = if game.larder > 15 { :feast } else { :enough }
  for edit member in game.flock {
    member.plan = if member.plumage.growing_count() > 0 {
      growing_meal
    } else if game.larder < 12 {
      :lean
    } else {
      :enough
    }
  }
}

fn worst_glide(member: Animal, week: Size) -> Int {
  member.year_ahead(week, Perches([]), :calm)[3..].map(outlook => outlook.glide).min() else 0
}

fn breed(edit game: Game) {
  ranked = game.flock.sorted_by(member => -worst_glide(member, game.week)).map(member => member.id)
  nest.lay(edit game, ranked[0], ranked[1])
  scores = game.clutch.map(chick => worst_glide(chick, game.week))
  nest.hatch(edit game, scores.find_where(score => score == scores.max()) else return)
  if game.flock.size > family_size { nest.release(edit game, game.flock[0].id) }
}

fn play(seed: u32, is_careful: Bool) -> Game {
  var game = Game(seed)
  while game.week < 3 * weeks_in_year and not game.goals_met.has(:year_aloft) {
    if family(game.flock, :weeks_aloft).size < family_size and game.week >= game.next_clutch_week {
      breed(edit game)
    }

    if is_careful or game.week == 0 { tend(edit game) }
    game.fly_week()
  }

  game
}

test "a keeper who tends the flock every week wins within three years" {
  game = play(each(1, 2), true)
  expect game.goals_met.has(:year_aloft)
  expect game.flock.all(member => member.generation >= 2)
  expect game.flock.map(member => member.weeks_aloft).min() == 24
}

test "one who only makes a plan for the first week doesn't" {
  expect not play(1, false).goals_met.has(:season_aloft)
}

test "a flock that has starved for a year can be nursed back into the air" {
  var game = Game { ..Game(1), larder: 0, perches: Perches([]) }
  for _ in 0..weeks_in_year { game.fly_week() }
  expect game.flock[0].plumage.weak_count() == 24 and game.goals_met.is_empty()

  game.perches = perches_at(routes[0].map(tree => (tree, tree.top)))
  for _ in 0..weeks_in_year { game.fly_week() }
  tend(edit game)
  game.fly_week()
  expect game.goals_met == [:week_aloft]
}

test "a grandchick with long wings meets the goals for breeding and feeding" {
  founder = Animal.founder(0, "Soot", genes.long_winged)
  chick = Animal.hatchling(1, "Pip", founder.genes, founder, founder)
  longer = genes.Genes { ..founder.genes, reach: 115 }
  grandchick = Animal.hatchling(2, "Wisp", longer, founder, chick).grown_up(0)
  expect Goal.all.filter(goal => goal.is_met([founder, chick], 0)) == [:chick]
  expect Goal.all.filter(goal => goal.is_met([grandchick], 0))
    == [:perfect_feather, :chick, :grandchick, :long_glide]
}

test "a clear week meets the first goal, even if a chick fledges at its end" {
  var game = Game(1)
  add_chick(edit game, 1, 2)
  for _ in 0..2 { game.fly_week() }
  expect not game.goals_met.has(:week_aloft)

  game.perches = easy_round(8).perches
  expect not game.forecast().outings.any(outing => outing.is_grounded())
  game.fly_week()
  expect game.goals_met.has(:week_aloft)
}

test "six clear weeks are a season aloft, whenever a chick hatches in them" {
  hatching_week = each(0..6)
  var game = Game { ..easy_round(8), week: 12 }
  for week in 0..6 {
    game.larder = 40
    if week == hatching_week { add_chick(edit game, 1, 2) }

    expect not game.forecast().outings.any(outing => outing.is_grounded())
    game.fly_week()
    expect game.goals_met.has(:season_aloft) == (week == 5)
  }
}

fn aloft_for(take animal: Animal, weeks: Int) -> Animal {
  var flier = animal
  for week in 0..weeks { flier.live_week(week, :enough, :aloft(none)) }
  flier
}

fn chicks_aloft(runs: [Int]) -> List<Animal> {
  founder = Animal.founder(0, "Soot", genes.long_winged)
  runs.map(
    weeks => aloft_for(
      Animal.hatchling(1, "Pip", founder.genes, founder, founder).grown_up(0),
      weeks,
    )
  )
}

test "the family is the four chicks with the longest runs, and a founder can't make up the number" {
  founder = aloft_for(Animal.founder(0, "Soot", genes.long_winged), 40)
  flock = chicks_aloft([0, 24, 30, 24, 25]) + [founder]
  expect family(flock, :weeks_aloft).map(member => member.weeks_aloft) == [30, 25, 24, 24]
  expect Goal.year_aloft.is_met(flock, 0)
  expect not Goal.year_aloft.is_met(chicks_aloft([24, 30, 23, 25]) + [founder], 0)
}

// Without the larch, Fern walks the last gap, and the other two stay in the air.
test "one animal that touches the ground starts the season aloft over" {
  var game = Game { ..Game(1), week: 13 }
  for week in 0..12 {
    game.larder = 40
    game.perches = if week == 5 { Game(1).perches } else { easy_round(8).perches }
    game.fly_week()
    expect game.goals_met.has(:season_aloft) == (week == 11)
  }

  expect game.flock.map(member => member.weeks_aloft) == [12, 12, 6]
}

// On feasts, feathers of 113% glide 4.92 to 1, and those of 114% glide 5.01.
test "a glide of just under five to one doesn't meet that goal" {
  reach = each(113, 114)
  founder = Animal.founder(0, "Soot", genes.long_winged)
  chick =
    Animal.hatchling(1, "Pip", genes.Genes { ..founder.genes, reach }, founder, founder).grown_up(0)
  expect chick.wings().glide() == (if reach == 114 { 501 } else { 492 })
  expect Goal.long_glide.is_met([founder, chick], 0) == (reach == 114)
}

// The chick grows its feathers on lean meals, and they're too weak for these perches.
test "a chick that touches the ground in its first week out ends the flock's run" {
  var game = Game { ..easy_round(8), week: 12 }
  add_chick(edit game, 1, 2)
  game.plan_meal(3, :lean)
  for run in [1, 2, 3, 0] {
    game.fly_week()
    expect game.clear_weeks == run
  }
}

test "a week in which everyone is in the nest isn't a week aloft" {
  founder = Animal.founder(0, "Soot", genes.long_winged)
  chicks = List.filled_by(2, id => Animal.hatchling(id, "Pip", founder.genes, founder, founder))
  var game = Game { ..easy_round(8), flock: chicks }
  for week in 0..4 {
    game.fly_week()
    expect game.goals_met.has(:week_aloft) == (week == 3)
  }
}

// Fern walks the last gap in each of these weeks, and the other two stay in the air.
test "releasing the animal that touched the ground doesn't make those weeks count" {
  var game = Game { ..Game(1), week: 19 }
  for _ in 0..6 {
    game.larder = 40
    game.fly_week()
  }

  expect game.flock.map(member => member.weeks_aloft) == [6, 6, 0]
  nest.release(edit game, 2)
  expect game.goals_met.is_empty()

  game.fly_week()
  expect game.goals_met == [:week_aloft]
}

test "a perfect feather takes a feast in all three weeks" {
  last_meal = each(Meal.enough, :feast)
  founder = Animal.founder(0, "Soot", genes.long_winged)
  var chick = Animal.hatchling(1, "Pip", founder.genes, founder, founder)
  for week, meal in [:feast, :feast, last_meal] { chick.live_week(week, meal, :in_nest) }
  expect Goal.perfect_feather.is_met([founder, chick], 0) == (last_meal == :feast)
}

test "the next goal is the first that's left, and after the win it's only Storm riders" {
  expect next([]) == :week_aloft and next([:week_aloft, :chick]) == :perfect_feather
  expect next(Goal.all.filter(goal => goal != :year_aloft)) == :year_aloft
  expect next([:year_aloft]) == :storm_riders and next([:storm_riders, :year_aloft]) is none
}

fn gale_counts(game: Game) -> List<Size> { game.flock.map(member => member.gale_weeks) }

// Seed 1 is calm in week 48, and has an east gale in weeks 49 and 50.
fn before_a_gale(take flock: List<Animal>) -> Game {
  Game { ..easy_round(8), week: 48, larder: 40, flock }
}

test "a calm week aloft keeps the counts, and the eighth gale week meets Storm riders" {
  var game = before_a_gale(List.filled_by(4, id => rider(id, 0, 7)))
  game.fly_week()
  expect gale_counts(game) == [7; 4] and not game.goals_met.has(:storm_riders)
  game.fly_week()
  expect gale_counts(game) == [8; 4] and game.goals_met.has(:storm_riders)
}

// The lone perch takes 4.18 to 1. These chicks glide 4.35, which the wary one takes for 3.91.
test "a climb in a calm week starts that chick's count over" {
  var game =
    before_a_gale(List.filled_by(3, id => rider(id, 0, 7)) + [rider(3, 0, 7, nerve: :wary)])
  game.perches = perches_at([(:redwood, 11)])
  game.fly_week()
  expect gale_counts(game) == [7, 7, 7, 0]

  game.perches = easy_round(8).perches
  game.fly_week()
  expect gale_counts(game) == [8, 8, 8, 1] and not game.goals_met.has(:storm_riders)
}

test "a founder can't make up the number of storm riders" {
  var founder = Animal.founder(9, "Soot", genes.long_winged)
  for week in 0..8 { founder.live_week(week, :enough, :aloft(east_gale)) }
  chicks = List.filled_by(3, id => rider(id, 0, 8))
  expect founder.gale_weeks == 8 and not Goal.storm_riders.is_met(chicks + [founder], 0)
  expect Goal.storm_riders.is_met(chicks + [rider(3, 0, 8)], 0)
  expect family([founder] + chicks, :gale_weeks).map(chick => chick.id) == [0, 1, 2]
}

test "a week of breeze, or a gale week in the nest, adds nothing to a count" {
  flier = rider(0, 0, 7)
  flock = [flier, Animal.hatchling(1, "Wisp", flier.genes, flier, flier)]
  (week, strength, count) = each((26, "breeze", 7), (49, "gale", 8))
  var game = Game { ..before_a_gale(flock), week }
  expect game.wind()?.strength.name == strength
  game.fly_week()
  expect gale_counts(game) == [count, 0]
}

test "a keeper who goes on tending the flock rides out the gales" {
  set_time_limit(120s)
  var game = play(each(1, 2), true)
  while game.week < 5 * weeks_in_year and not game.goals_met.has(:storm_riders) {
    tend(edit game)
    game.fly_week()
  }

  expect game.goals_met.has(:storm_riders)
}

test "one who leaves the perches where they were at the win doesn't" {
  set_time_limit(120s)
  var game = play(each(1, 2), true)
  while game.week < 5 * weeks_in_year { game.fly_week() }
  expect not game.goals_met.has(:storm_riders)
}
