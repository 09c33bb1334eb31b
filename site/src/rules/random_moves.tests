// What stays true of a game, whatever moves are made in it.
import json
import ./feather { Meal }
import ./forest { Perch, Tree }
import ./game { Game }
import ./nest

// Everything that a player can do. Animals are picked by their place in the flock.
type Move =
  | hang(Tree, u8)
  | take_down(Tree)
  | plan(u8, Meal)
  | lay(u8)
  | hatch(u8)
  | release(u8)
  | molt(u8)
  | fly(u8)

type Moves = List<Move> where it.size <= 40

fn id_at(game: Game, place: Int) -> Int { game.flock[place % game.flock.size].id }

fn make(edit game: Game, move: Move) {
  match move {
    :hang(tree, height) => game.perches.place(Perch.nearest(tree, height % 25))
    :take_down(tree) => game.perches.remove(tree)
    :plan(place, meal) => game.plan_meal(id_at(game, place), meal)
    :lay(place) => nest.lay(edit game, id_at(game, place), id_at(game, Int(place) + 1))
    :hatch(egg) => nest.hatch(edit game, egg % 3)
    :release(place) => nest.release(edit game, id_at(game, place))
    :molt(place) => game.start_molt(id_at(game, place))
    :fly(weeks) => for _ in 0..=weeks % 6 { game.fly_week() }
  }
}

// A chick and a full larder give the moves more to work with.
fn game_with_chick(seed: u32) -> Game {
  var game = Game(seed)
  for move in [Move.lay(u8.wrap(seed)), :hatch(0)] { make(edit game, move) }
  Game { ..game, larder: 40, next_clutch_week: 0 }
}

test "after any move, no two animals share an id, and the game reads back" (
  seed: u32,
  moves: Moves,
) {
  set_time_limit(120s)
  var game = game_with_chick(seed)
  for move in moves {
    make(edit game, move)
    expect Set.of(game.flock.map(member => member.id)).size == game.flock.size
    expect json.try_decode<Game>(json.encode(game)) == game
  }
}

// The weeks in which somebody went round, and for each, whether everyone stayed off the ground.
fn make_and_log(edit game: Game, move: Move, edit log: List<Bool>) {
  :fly(weeks) = move else return make(edit game, move)
  for _ in 0..=weeks % 6 {
    game.larder = 40
    legs = game.flock.flat_map(member => member.journey(game.perches, game.wind())?.legs else [])
    if not legs.is_empty() {
      log.push(legs.all(leg => leg.outcome() is :glided | :fell_short))
    }

    game.fly_week()
  }
}

fn has_clear_run(log: [Bool], weeks: Int) -> Bool {
  any end in weeks..=log.size { not log[end - weeks..end].has(false) }
}

// Only Fern molts at this time of year, and it needs the third perch to stay in the air.
test "a week and a season aloft are met just when those weeks have been flown" (
  seed: u32,
  has_third_perch: Bool,
  moves: Moves,
) {
  set_time_limit(120s)
  var game = Game { ..Game(seed), week: 19 }, log = List<Bool>()
  if has_third_perch { game.perches.place(Perch { tree: :larch, height: 8 }) }
  for move in moves {
    make_and_log(edit game, move, edit log)
    expect game.goals_met.has(:week_aloft) == has_clear_run(log, 1)
    expect game.goals_met.has(:season_aloft) == has_clear_run(log, 6)
  }
}

test "the year ahead comes true, if the planned meals are served" (
  seed: u32,
  week: u8,
  moves: Moves,
) {
  set_time_limit(120s)
  var game = Game { ..game_with_chick(seed), week }
  for move in moves { make(edit game, move) }

  // A full larder feeds any two animals.
  while game.flock.size > 2 { make(edit game, :release(0)) }
  year = game.flock[1].year_ahead(game.week, game.perches, :winds(game.seed))
  expect year.size == 24
  for outlook in year {
    game.larder = 40
    outing = game.forecast().outings[1]
    expect (outlook.week, outlook.is_grounded) == (game.week, outing.is_grounded())
    expect outlook.wind == game.wind()
      and (outing.journey is none or outing.journey?.wind == outlook.wind)
    expect outlook.glide == (outing.journey?.wings.glide() else 0)
    game.fly_week()
  }
}

test "no move changes the wind of any week" (seed: u32, moves: Moves) {
  set_time_limit(120s)
  var game = Game { ..game_with_chick(seed), week: 22 }
  foretold = List.filled_by(270, week => Game { ..game, week }.wind())
  for move in moves {
    make(edit game, move)
    expect game.wind() == foretold[game.week]
  }
}
