// Molts that the player starts, in a game. The yearly molt's tests are in animal.tests.
import ../samples { east_gale, easy_round }
import ./animal { Animal }
import ./calendar
import ./feather { Feather }
import ./game { Game }
import ./genes
import ./goals { Goal }

fn empty_sockets(animal: Animal) -> List<Int> {
  animal.plumage.order.sockets
    .filter(socket => animal.plumage.feathers[socket] is none)
    .map(socket => Int(socket))
}

test "a molt that's started in Autumn 1 replaces 24 weak feathers by Winter 5" {
  var soot = Game(1).flock[0]
  for week in 0..12 { soot.live_week(week, :lean, :grounded) }
  soot.plan = :feast
  expect soot.plumage.feathers.all(held => held == Feather.grown_on(:lean))
  expect soot.wings().glide() / 10 == 20

  var game = Game { ..easy_round(10), week: 12, larder: 40, flock: [soot, Game(1).flock[1]] }
  game.start_molt(0)
  expect game.flock[0].plumage.weak_count() == 21 and game.larder == 34
  expect game.flock[0].wings().glide() / 10 == 16

  for _ in 0..10 { game.fly_week() }
  expect calendar.name_of(game.week) == "Winter 5"
  expect game.flock[0].plumage.feathers.all(held => held?.is_grown() == true)
  expect game.flock[0].plumage.weak_count() == 0 and game.flock[0].wings().glide() / 10 == 47
}

// Week 57 is Summer 4 of Year 3. Soot's run is made of weeks in which it doesn't molt.
test "starting a molt in a gale leaves the run and the gale count until the week is flown" {
  var game = Game { ..easy_round(9), week: 57 }
  while game.wind() != east_gale { game.seed += 1 }
  for week in 0..30 {
    game.flock[0].live_week(12, :enough, :aloft(if week < 2 { east_gale } else { none }))
  }

  expect game.flock[0].plumage == Game(1).flock[0].plumage
  expect game.flock[0].wings().glide() / 10 == 40

  game.start_molt(0)
  expect empty_sockets(game.flock[0]) == [0, 1, 2] and game.flock[0].wings().glide() / 10 == 33
  expect (game.flock[0].weeks_aloft, game.flock[0].gale_weeks) == (30, 2)
  game.fly_week()
  expect (game.flock[0].weeks_aloft, game.flock[0].gale_weeks) == (31, 3)
}

test "a molt takes the larder's last 6, and with 5 nothing happens" {
  var game = Game { ..Game(1), larder: 6 }
  game.start_molt(1)
  expect game.larder == 0 and empty_sockets(game.flock[1]) == [6, 13, 5]

  game = Game { ..Game(1), larder: 5 }
  game.start_molt(1)
  expect game == Game { ..Game(1), larder: 5 }
}

test "nothing is paid for a second start, or for an animal that has gone" {
  var game = Game(1)
  game.start_molt(1)
  once = copy game
  game.start_molt(each(1, 7))
  expect game == once
}

// The chick's molting week is half a year away.
test "a chick can start a molt from the week that it leaves the nest" {
  parent = Game(1).flock[0]
  var game = Game { ..Game(1), week: 12 }
  game.flock.push(Animal.hatchling(3, "Pip", parent.genes, parent, parent))
  for age in 0..=3 {
    game.larder = 40
    game.start_molt(3)
    expect game.larder == (if age < 3 { 40 } else { 34 })
    expect (game.flock[3].plumage.turn == 3) == (age == 3)
    game.fly_week()
  }
}

// Soot's only perfect feathers are the three that fall first.
test "starting a molt meets no goal, and takes none away" {
  met = each<List<Goal>>([], [:perfect_feather])
  var game = Game { ..Game(1), goals_met: met }
  for week in 0..12 {
    game.flock[0].live_week(week, if 2 <= week <= 4 { :feast } else { :enough }, :aloft(none))
  }

  expect Goal.perfect_feather.is_met(game.flock, 0)
  game.start_molt(each(0, 1))
  expect game.larder == 18 and game.goals_met == met
}

// Fern's molt takes the whole year, and its last feather falls for Spring 1.
test "an animal that molts one a week is between molts for one week of the year" {
  var game = Game(1), weeks = List<Int>()
  for week in 0..50 {
    game.larder = 40
    if game.can_start_molt(2) { weeks.push(week) }
    game.fly_week()
  }

  expect weeks == [0, 24, 48]
}

// Plum's own week is 9. A molt that's started in week 1 has shed everything by then.
test "the yearly molt comes in its week, unless a started one is still under way" {
  (started, first_weeks) = each<(Int, List<Int>)>(
    (1, [1, 9, 33]),
    (2, [2, 33]),
    (8, [8, 33]),
    (9, [9, 33]),
    (15, [9, 33]),
    (16, [9, 16, 33]),
  )

  var game = Game(1), seen = List<Int>()
  for week in 0..40 {
    game.larder = 40
    if week == started { game.start_molt(1) }
    if empty_sockets(game.flock[1]).has(6) { seen.push(week) }
    game.fly_week()
  }

  expect seen == first_weeks
}

// The model is a queue of the sockets that have yet to fall, which a molt fills only if it's empty.
test "whenever molts are asked for, the feathers fall as a plain queue says, at 6 food a molt" (
  is_asked: [Bool; 7],
  pace: genes.Pace,
  molt_week: calendar.WeekOfYear,
) {
  set_time_limit(120s)
  var game = easy_round(8), waiting = List<Int>(), fallen = List<Int>()
  game.flock[1] = Animal.founder(1, "Plum", genes.Genes { ..genes.even_molter, pace, molt_week })
  order = genes.even_molter.order.sockets.map(socket => Int(socket))
  for week in 0..50 {
    game.larder = 40
    if is_asked[week % 7] {
      before = copy game
      game.start_molt(1)
      expect game.larder == (if waiting.is_empty() { 34 } else { 40 })
      expect game.flock[0] == before.flock[0] and game.flock[2] == before.flock[2]
      if waiting.is_empty() {
        fallen = order[..pace] + fallen
        waiting = copy order[pace..]
      }
    }

    expect empty_sockets(game.flock[1]) == fallen
    game.fly_week()
    if waiting.is_empty() and (week + 1) % 24 == molt_week { waiting = copy order }
    fallen = waiting[..min(pace, waiting.size)]
    waiting.remove_range(0, fallen.size)
  }
}
