import ../samples { add_chick }
import ./feather { Feather }
import ./journey { Nerve }

expect name_for(3) == "Pip" and name_for(23) == "Pip 2"

fn with_chick() -> Game {
  var game = Game(1)
  add_chick(edit game, 0, 2, egg: 1)
  game
}

test "a clutch is paid for once, and gives one chick" {
  var game = Game(1)
  for _ in 0..2 { lay(edit game, 0, 2) }
  expect (game.larder, game.clutch.size) == (12, 3)

  chosen = copy game.clutch[1]
  for _ in 0..2 { hatch(edit game, 1) }
  expect game.flock.size == 4 and game.flock[3] == chosen
  expect chosen.parents == ["Soot", "Fern"] and game.goals_met == [:chick]
}

test "a chick grows all its feathers in three weeks in the nest" {
  var game = with_chick()
  for _ in 0..3 {
    expect game.forecast().outings[3].journey is none
    game.larder = 40
    game.fly_week()
  }

  chick = game.flock[3]
  expect game.forecast().outings[3].journey is not none and chick.weeks_aloft == 0
  expect chick.plumage.feathers.count(held => held == Feather.grown_on(:feast))
    == 24 - chick.plumage.turn
}

test "each thing that stops a pairing is named" {
  var game = with_chick()
  expect refusal(game, 0, 1) == :too_soon(6)
  game.week = 6
  expect refusal(game, 0, 1) is none
  expect refusal(game, 0, 0) == :no_pair and refusal(game, 0, 9) == :no_pair
  expect refusal(game, 0, 3) == :too_young("Pip")
  game.larder = 11
  expect refusal(game, 0, 1) == :too_little_food
  game.plan_meal(0, :lean)
  game.fly_week()
  expect refusal(game, 0, 1) == :hungry("Soot")
}

test "the last pair can't be released" {
  var game = Game(1)
  for id in [1, 1, 0] { release(edit game, id) }
  expect game.flock.map(member => member.id) == [0, 2]
}

test "eggs take after both of the chosen parents, and differ from each other and from the last clutch" {
  var nerves = Set<Nerve>()
  for seed in 0..10 {
    var game = Game { ..Game(u32(seed)), larder: 40 }, eggs = List<Animal>()
    for week in [0, 6] {
      game.week = week
      lay(edit game, 1, 2)
      eggs.extend(game.clutch)
      hatch(edit game, 0)
    }

    expect eggs.map(egg => egg.id) == [3, 3, 3, 4, 4, 4]
    expect Set.of(eggs.map(egg => egg.genes)).size == 6
    nerves.add(eggs[0].genes.nerve)
  }

  expect Nerve.all.filter(nerve => nerves.has(nerve)) == [:wary, :sure]
}

test "waiting eggs and a full roost each stop a pairing" {
  var game = Game { ..Game(1), larder: 40 }
  for week in [6, 12, 18] {
    lay(edit game, 0, 1)
    game.week = week
    expect refusal(game, 0, 1) == :eggs_waiting
    hatch(edit game, 0)
  }

  expect refusal(game, 0, 1) == :roost_full
}
