// Perches, games and animals that the tests share.
import random
import ./rules/animal { Animal }
import ./rules/feather { Meal }
import ./rules/forest { Perch, Perches, Tree }
import ./rules/game { Game }
import ./rules/genes { Genes }
import ./rules/journey { Nerve }
import ./rules/molt_order { MoltOrder }
import ./rules/nest
import ./rules/weather { Wind }

pub fn perches_at(heights: [(Tree, Int)]) -> Perches {
  Perches(heights.map(((tree, height)) => Perch { tree, height }))
}

pub fn all_at(height: Int, trees: [Tree]) -> List<(Tree, Int)> { trees.map(tree => (tree, height)) }

// A new game that has only these perches.
pub fn with_perches(heights: [(Tree, Int)]) -> Game {
  Game { ..Game(1), perches: perches_at(heights) }
}

// A new game with perches in the three tall trees.
pub fn easy_round(height: Int) -> Game { with_perches(all_at(height, [:ginkgo, :redwood, :larch])) }

// Soot's left arm has three weak feathers, three that have just started and a gap at its tip, and
// its left leg has two gaps. Its right side is whole.
pub fn lopsided_soot() -> Game {
  var game = easy_round(8)
  for meal in [Meal.enough, :enough, :lean, :enough] {
    game.plan_meal(0, meal)
    game.fly_week()
  }

  game
}

pub const east_breeze = Wind { from: :east, strength: :breeze }
pub const west_breeze = Wind { from: :west, strength: :breeze }
pub const east_gale = Wind { from: :east, strength: :gale }
pub const west_gale = Wind { from: :west, strength: :gale }

// A new game's flock and larder, in Spring 3 with this wind. That's its spell's second week.
pub fn spring_in(wind: Wind?, heights: [(Tree, Int)]) -> Game {
  week = match wind?.strength {
    none => 2
    some(:breeze) => 26
    some(:gale) => 50
  }

  for seed in u32(0)..1000 {
    if weather.wind_in(seed, week - 1) == wind and weather.wind_in(seed, week) == wind {
      return Game { ..Game(seed), week, perches: perches_at(heights) }
    }
  }

  panic("one seed in ten has that spell")
}

// Pairs the animals with these ids, and hatches one of their eggs.
pub fn add_chick(edit game: Game, one_id: Int, other_id: Int, egg: Int = 0) {
  nest.lay(edit game, one_id, other_id)
  nest.hatch(edit game, egg)
}

// A hatchling that will have long feathers and a slow molt.
pub fn well_bred_chick(id: Int, nerve: Nerve = :sure) -> Animal {
  founder = Animal.founder(0, "Soot", genes.long_winged)
  fine = Genes { ..genes.slow_molter, reach: 120, nerve }
  Animal.hatchling(id, ["Pip", "Wisp", "Flint", "Moss", "Ember"][id], fine, founder, founder)
}

// One that has grown up, whose present run has this many calm weeks and then this many of gale.
pub fn rider(id: Int, calm_weeks: Int, gale_weeks: Int, nerve: Nerve = :sure) -> Animal {
  var chick = well_bred_chick(id, nerve: nerve).grown_up(0)
  for week in 0..calm_weeks + gale_weeks {
    chick.live_week(week, :feast, :aloft(if week < calm_weeks { none } else { east_gale }))
  }

  chick
}

pub fn shuffled_order(seed: u32) -> MoltOrder {
  var sockets = copy molt_order.in_pairs.sockets, rng = random.new(seed)
  rng.shuffle(edit sockets)
  MoltOrder { sockets }
}
