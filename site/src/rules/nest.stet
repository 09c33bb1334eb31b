// Breeding, and letting an animal go.
import random
import ./animal { Animal, adult_age }
import ./calendar { weeks_in_season }
import ./game { Game, largest_flock, smallest_flock }
import ./genes
import ./goals

pub const clutch_cost = 12
const eggs_in_clutch = 3

const names = [
  "Soot", "Plum", "Fern", "Pip", "Wisp", "Flint", "Moss", "Ember", "Sloe", "Quill", "Jet", "Reed",
  "Dusk", "Opal", "Burr", "Rill", "Ash", "Sedge", "Mica", "Thorn",
]

// The names come round again with a number, so that no two animals share one.
fn name_for(id: Size) -> Text {
  name = names[id % names.size]
  if id < names.size { name } else { "{name} {id / names.size + 1}" }
}

pub type Refusal =
  | eggs_waiting
  | roost_full
  | too_soon(weeks: Int)
  | no_pair
  | too_young(Text)
  | hungry(Text)
  | too_little_food

spec fn can_breed(game: Game, id: Int) -> Bool {
  game.member(id) is some(parent) and parent.age >= 8 and not parent.is_hungry
}

pub fn refusal(game: Game, one_id: Int, other_id: Int) -> Refusal? {
  spec is_nest_ready =
    game.clutch.is_empty() and game.flock.size < 6 and game.week >= game.next_clutch_week
  spec is_pair = one_id != other_id and can_breed(game, one_id) and can_breed(game, other_id)
  claim (result is none) == (is_nest_ready and is_pair and game.larder >= 12)

  if not game.clutch.is_empty() { return :eggs_waiting }
  if game.flock.size == largest_flock { return :roost_full }
  if game.week < game.next_clutch_week { return :too_soon(game.next_clutch_week - game.week) }
  if one_id == other_id { return :no_pair }
  for id in [one_id, other_id] {
    parent = game.member(id) else return :no_pair
    if parent.age < adult_age { return :too_young(parent.name) }
    if parent.is_hungry { return :hungry(parent.name) }
  }

  if game.larder < clutch_cost { :too_little_food } else { none }
}

// Does nothing if there's a refusal.
pub fn lay(edit game: Game, one_id: Int, other_id: Int) {
  spec is_allowed = refusal(old game, one_id, other_id) is none
  claim is_allowed or identical(game, old game)

  // A clutch has three eggs, costs 12 food and rests the nest for six weeks.
  claim if is_allowed {
    game.clutch.size == 3
      and game.larder == old game.larder - 12
      and game.next_clutch_week == old game.week + 6
  }

  // Every egg is a new chick of the two that were chosen.
  claim if is_allowed
      and (old game).member(one_id) is some(one)
      and (old game).member(other_id) is some(other) {
    every egg in game.clutch {
      egg.is_new_chick_of(one, other) and egg.genes.takes_after(one.genes, other.genes)
    }
  }

  // The chick's id is one that won't be given out again, and nothing else changes.
  claim if is_allowed {
    game.next_id == old game.next_id + 1 and every egg in game.clutch { egg.id == old game.next_id }
  }

  claim identical(game, Game {
    ..old game,
    clutch: game.clutch,
    larder: game.larder,
    next_clutch_week: game.next_clutch_week,
    next_id: game.next_id,
  })

  if refusal(game, one_id, other_id) is not none { return }
  one = game.member(one_id) else panic("a missing parent is refused")
  other = game.member(other_id) else panic("a missing parent is refused")

  id = game.next_id
  var rng = random.stream(game.seed, id), eggs = List<Animal>()
  for _ in 0..eggs_in_clutch {
    eggs.push(
      Animal.hatchling(id, name_for(id), genes.cross(one.genes, other.genes, edit rng), one, other)
    )
  }

  game.clutch = eggs
  game.next_id += 1
  game.larder -= clutch_cost
  game.next_clutch_week = game.week + weeks_in_season
}

// The other eggs go to wild foster parents.
pub fn hatch(edit game: Game, egg: Int) {
  claim if 0 <= egg < old game.clutch.size and old game.flock.size < 6 {
    game.flock == old game.flock + [(old game.clutch)[egg]] and game.clutch.is_empty()
  } else {
    identical(game, old game)
  }

  claim identical(game, Game {
    ..old game,
    flock: game.flock,
    clutch: game.clutch,
    goals_met: game.goals_met,
  })

  // It takes no goal away, and hands out no win that hasn't been earned.
  claim every goal in old game.goals_met { game.goals_met.has(goal) }
  claim if game.goals_met.has(:year_aloft) {
    old game.goals_met.has(:year_aloft) or goals.is_winning(game.flock)
  }

  claim if game.goals_met.has(:storm_riders) {
    old game.goals_met.has(:storm_riders) or goals.has_ridden_gales(game.flock)
  }

  chick = game.clutch.get(egg) else return
  if game.flock.size == largest_flock { return }
  game.flock.push(chick)
  game.clutch.clear()
  game.record_goals()
}

pub fn can_release(game: Game) -> Bool { game.flock.size > smallest_flock }

pub fn release(edit game: Game, id: Int) {
  // No other animal is lost.
  claim every member in old game.flock { member.id == id or game.flock.has(member) }

  spec is_allowed = old game.flock.size > 2 and (old game).member(id) is not none
  claim if is_allowed {
    game.flock.size == old game.flock.size - 1
  } else {
    identical(game, old game)
  }

  // Goals are earned by what the flock does, so letting an animal go meets none and undoes none.
  claim identical(game, Game { ..old game, flock: game.flock })

  at = game.flock.find_where(member => member.id == id) else return
  if not can_release(game) { return }
  _ = game.flock.remove(at)
}
