import ../samples { east_breeze, east_gale, easy_round, perches_at, spring_in, west_gale, with_perches }
import ./feather { Feather }
import ./forest { Tree }
import ./journey { Leg, Outcome }
import ./nest

// It takes a glide of 46 m in a drop of 13, which is 3.54 to 1.
test "at first, the last gap is too wide for Fern" {
  expect Game(1).forecast().outings.map(outing => outing.is_grounded()) == [false, false, true]
}

test "a week gathers food, serves it and stores the rest" {
  var game = Game(1)
  game.perches.place(Perch { tree: :larch, height: 6 })
  forecast = game.forecast()
  expect forecast.gathered == 7 + 6 + 4
  expect forecast.outings.map(outing => outing.portion) == [4, 5, 5]

  game.fly_week()
  expect (game.week, game.larder) == (1, 24 + 17 - 14)
  expect game.flock.all(member => member.weeks_aloft == 1)

  game.perches.remove(:larch)
  game.fly_week()
  expect game.flock.map(member => member.weeks_aloft) == [2, 2, 0]
}

test "an empty larder weakens growing feathers, whatever was planned" {
  var game = Game { ..Game(1), larder: 0, perches: Perches([]) }
  game.plan_meal(2, :feast)
  for _ in 0..3 { game.fly_week() }
  expect game.flock.map(member => member.plumage.weak_count()) == [3, 0, 2]
}

test "a game reads back as it was saved" {
  var game = Game(1)
  for _ in 0..5 { game.fly_week() }
  expect json.try_decode<Game>(json.encode(game)) == game
}

test "a game that was saved without its clear weeks still loads, and keeps its goals" {
  game = Game { ..Game(1), clear_weeks: 2, goals_met: [:week_aloft] }
  saved = json.encode(game).replace(`"clear_weeks":2,`, "")
  expect json.try_decode<Game>(saved) == Game { ..game, clear_weeks: 0 }
}

// Soot is bold. Over the 46 m to the redwood it drops 1.5 m more than it expects to, so a perch at
// 6 m keeps it out of the ferns, and one at 5 m doesn't.
test "landing low keeps a run of weeks aloft, and a crash in the ferns ends it" {
  var game = Game { ..Game(1), week: 12 }
  for (height, outcome, run) in [
    (6, Outcome.fell_short, 1),
    (6, :fell_short, 2),
    (5, :crashed, 0),
  ] {
    game.perches = perches_at([(:redwood, height)])
    outing = game.forecast().outings[0]
    expect outing.journey?.legs.map(leg => leg.outcome()) == [outcome, :fell_short]
    expect outing.is_grounded() == (run == 0)
    game.fly_week()
    expect game.flock[0].weeks_aloft == run
  }
}

// With no perches, each animal walks the whole ring and needs 7. Fern is served first, and its
// first gap is in socket 13.
test "a feather grows on the meal that was served, and not on the feast that was planned" {
  (larder, served) = each((23, Meal.feast), (22, :enough), (13, :enough), (7, :enough), (6, :lean))
  var game = with_perches([])
  game.fly_week()
  game.larder = larder
  game.plan_meal(2, :feast)
  game.fly_week()
  expect game.flock[2].plumage.feathers[13] == Feather { bands: [served] }
}

// Everything that a player can do. Animals are picked by their place in the flock.
type Move =
  | hang(Tree, u8)
  | take_down(Tree)
  | plan(u8, Meal)
  | lay(u8)
  | hatch(u8)
  | release(u8)
  | molt(u8)
  | fly(u8)

type Moves = List<Move> where it.size <= 40

fn id_at(game: Game, place: Int) -> Int { game.flock[place % game.flock.size].id }

fn make(edit game: Game, move: Move) {
  match move {
    :hang(tree, height) => game.perches.place(Perch.nearest(tree, height % 25))
    :take_down(tree) => game.perches.remove(tree)
    :plan(place, meal) => game.plan_meal(id_at(game, place), meal)
    :lay(place) => nest.lay(edit game, id_at(game, place), id_at(game, Int(place) + 1))
    :hatch(egg) => nest.hatch(edit game, egg % 3)
    :release(place) => nest.release(edit game, id_at(game, place))
    :molt(place) => game.start_molt(id_at(game, place))
    :fly(weeks) => for _ in 0..=weeks % 6 { game.fly_week() }
  }
}

// A chick and a full larder give the moves more to work with.
fn game_with_chick(seed: u32) -> Game {
  var game = Game(seed)
  for move in [Move.lay(u8.wrap(seed)), :hatch(0)] { make(edit game, move) }
  Game { ..game, larder: 40, next_clutch_week: 0 }
}

test "after any move, no two animals share an id, and the game reads back" (
  seed: u32,
  moves: Moves,
) {
  set_time_limit(120s)
  var game = game_with_chick(seed)
  for move in moves {
    make(edit game, move)
    expect Set.of(game.flock.map(member => member.id)).size == game.flock.size
    expect json.try_decode<Game>(json.encode(game)) == game
  }
}

// The weeks in which somebody went round, and for each, whether everyone stayed off the ground.
fn make_and_log(edit game: Game, move: Move, edit log: List<Bool>) {
  :fly(weeks) = move else return make(edit game, move)
  for _ in 0..=weeks % 6 {
    game.larder = 40
    legs = game.flock.flat_map(member => member.journey(game.perches, game.wind())?.legs else [])
    if not legs.is_empty() {
      log.push(legs.all(leg => leg.outcome() is :glided | :fell_short))
    }

    game.fly_week()
  }
}

fn has_clear_run(log: [Bool], weeks: Int) -> Bool {
  any end in weeks..=log.size { not log[end - weeks..end].has(false) }
}

// Only Fern molts at this time of year, and it needs the third perch to stay in the air.
test "a week and a season aloft are met just when those weeks have been flown" (
  seed: u32,
  has_third_perch: Bool,
  moves: Moves,
) {
  set_time_limit(120s)
  var game = Game { ..Game(seed), week: 19 }, log = List<Bool>()
  if has_third_perch { game.perches.place(Perch { tree: :larch, height: 8 }) }
  for move in moves {
    make_and_log(edit game, move, edit log)
    expect game.goals_met.has(:week_aloft) == has_clear_run(log, 1)
    expect game.goals_met.has(:season_aloft) == has_clear_run(log, 6)
  }
}

test "the year ahead comes true, if the planned meals are served" (
  seed: u32,
  week: u8,
  moves: Moves,
) {
  set_time_limit(120s)
  var game = Game { ..game_with_chick(seed), week }
  for move in moves { make(edit game, move) }

  // A full larder feeds any two animals.
  while game.flock.size > 2 { make(edit game, :release(0)) }
  year = game.flock[1].year_ahead(game.week, game.perches, game.seed)
  expect year.size == 24
  for outlook in year {
    game.larder = 40
    outing = game.forecast().outings[1]
    expect (outlook.week, outlook.is_grounded) == (game.week, outing.is_grounded())
    expect outlook.wind == game.wind()
      and (outing.journey is none or outing.journey?.wind == outlook.wind)
    expect outlook.glide == (outing.journey?.wings.glide() else 0)
    game.fly_week()
  }
}

test "the perches gather by the season of the week that's flown" {
  perches = perches_at([(:yew, 16), (:cypress, 8)])
  gathered = [5, 6, 12, 23, 24].map(week => Game { ..Game(1), week, perches }.forecast().gathered)
  expect gathered == [18 + 7, 10 + 4, 8 + 6, 4 + 9, 18 + 7]
}

// The first week of a new game, with this larder, these perches, and plans for Soot, Plum and Fern.
fn first_week(larder: Larder, perches: Perches, plans: [Meal]) -> Forecast {
  var game = Game { ..Game(1), larder, perches }
  for id, plan in plans { game.plan_meal(id, plan) }
  game.forecast()
}

fn portions(week: Forecast) -> List<Int> { week.outings.map(outing => outing.portion) }

fn hungry_names(week: Forecast) -> List<Text> {
  week.outings.filter(outing => outing.meal() == :lean).map(outing => outing.animal.name)
}

test "putting two animals on lean meals saves the third" {
  perches = perches_at([(:redwood, 10)])
  week = first_week(0, perches, [:lean, :enough, :lean])
  expect week.gathered == 6 and week.outings.map(outing => outing.appetite.need) == [4, 6, 8]
  expect portions(week) == [0, 6, 0] and hungry_names(week) == ["Soot", "Fern"]
  expect portions(first_week(4, perches, [:enough; 3])) == [0, 2, 8]
}

test "an animal that can't have a whole meal is passed over for an older one that can" {
  perches = easy_round(5).perches
  week = first_week(0, perches, [:enough; 3])
  expect week.gathered == 9 and week.outings.map(outing => outing.appetite.need) == [4, 5, 5]
  expect portions(week) == [4, 0, 5] and hungry_names(week) == ["Plum"]
  expect portions(first_week(1, perches, [:enough; 3])) == [0, 5, 5]
  expect portions(first_week(7, perches, [:feast; 3])) == [4, 5, 7]
}

fn needs(week: Forecast) -> List<Int> { week.outings.map(outing => outing.appetite.need) }

fn grounded(week: Forecast) -> List<Bool> { week.outings.map(outing => outing.is_grounded()) }

// Each animal's leg across this gap.
fn legs_at(gap: Int, week: Forecast) -> List<Leg> {
  week.outings.filter_map(outing => outing.journey?.legs[gap])
}

test "an east breeze carries Fern home, and a west gale grounds everyone" {
  heights = [(Tree.ginkgo, 12), (:redwood, 10)]
  calm = spring_in(none, heights).forecast()
  expect grounded(calm) == [false, false, true] and legs_at(2, calm)[2].crossing == :climb

  breezy = spring_in(east_breeze, heights).forecast()
  expect grounded(breezy) == [false; 3] and needs(breezy) == [4, 5, 5]
  expect legs_at(2, breezy)[2].crossing == :glide(2135, 1000)

  var game = spring_in(west_gale, heights)
  expect legs_at(2, game.forecast()).map(leg => leg.outcome()) == [Outcome.climbed; 3]
  expect needs(game.forecast()) == [6, 6, 6]
  game.fly_week()
  expect game.larder == 19
}

test "the three tall trees are safe in a west gale, but need a lower perch in an east one" {
  heights = [(Tree.ginkgo, 10), (:redwood, 10), (:larch, 10)]
  expect grounded(spring_in(west_gale, heights).forecast()) == [false; 3]

  var game = spring_in(east_gale, heights)
  expect grounded(game.forecast()) == [false, false, true]
  expect legs_at(1, game.forecast())[2].crossing == :climb
  game.perches.place(Perch { tree: :redwood, height: 9 })
  expect grounded(game.forecast()) == [false; 3] and needs(game.forecast()) == [4, 5, 5]
}

test "a bold animal falls further short in a headwind, though its glide is the same" {
  (wind, arrival, outcome) = each<(Wind?, Int, Outcome)>(
    (none, 430, :fell_short),
    (east_breeze, 408, :fell_short),
    (east_gale, 390, :crashed),
  )

  week = spring_in(wind, [(:ginkgo, 10), (:redwood, 5), (:larch, 10)]).forecast()
  leg = legs_at(1, week)[0]
  :glide(launch, met_at) = leg.crossing else panic("Soot leaps")
  expect met_at == arrival and leg.outcome() == outcome
  expect grounded(week)[0] == (outcome == :crashed)
  expect wind != east_gale or launch == 1244
  expect week.outings[0].journey?.wings == Game(1).flock[0].wings()
}

test "no move changes the wind of any week" (seed: u32, moves: Moves) {
  set_time_limit(120s)
  var game = Game { ..game_with_chick(seed), week: 22 }
  foretold = List.filled_by(270, week => Game { ..game, week }.wind())
  for move in moves {
    make(edit game, move)
    expect game.wind() == foretold[game.week]
  }
}

fn empty_sockets(animal: Animal) -> List<Int> {
  animal.plumage.order.sockets
    .filter(socket => animal.plumage.feathers[socket] is none)
    .map(socket => Int(socket))
}

test "a molt that's started in Autumn 1 replaces 24 weak feathers by Winter 5" {
  var soot = Game(1).flock[0]
  for week in 0..12 { soot.live_week(week, :lean, false) }
  soot.plan = :feast
  expect soot.plumage.feathers.all(held => held == Feather.grown_on(:lean))
  expect soot.wings().glide() / 10 == 20

  var game = Game { ..easy_round(10), week: 12, larder: 40, flock: [soot, Game(1).flock[1]] }
  game.start_molt(0)
  expect game.flock[0].plumage.weak_count() == 21 and game.larder == 34
  expect game.flock[0].wings().glide() / 10 == 16

  for _ in 0..10 { game.fly_week() }
  expect calendar.name_of(game.week) == "Winter 5"
  expect game.flock[0].plumage.feathers.all(held => held?.is_grown() == true)
  expect game.flock[0].plumage.weak_count() == 0 and game.flock[0].wings().glide() / 10 == 47
}

// Week 57 is Summer 4 of Year 3. Soot's run is made of weeks in which it doesn't molt.
test "starting a molt in a gale leaves the run and the gale count until the week is flown" {
  var game = Game { ..easy_round(9), week: 57 }
  while game.wind() != east_gale { game.seed += 1 }
  for week in 0..30 {
    game.flock[0].live_week(12, :enough, true, is_gale: week < 2)
  }

  expect game.flock[0].plumage == Game(1).flock[0].plumage
  expect game.flock[0].wings().glide() / 10 == 40

  game.start_molt(0)
  expect empty_sockets(game.flock[0]) == [0, 1, 2] and game.flock[0].wings().glide() / 10 == 33
  expect (game.flock[0].weeks_aloft, game.flock[0].gale_weeks) == (30, 2)
  game.fly_week()
  expect (game.flock[0].weeks_aloft, game.flock[0].gale_weeks) == (31, 3)
}

test "a molt takes the larder's last 6, and with 5 nothing happens" {
  var game = Game { ..Game(1), larder: 6 }
  game.start_molt(1)
  expect game.larder == 0 and empty_sockets(game.flock[1]) == [6, 13, 5]

  game = Game { ..Game(1), larder: 5 }
  game.start_molt(1)
  expect game == Game { ..Game(1), larder: 5 }
}

test "nothing is paid for a second start, or for an animal that has gone" {
  var game = Game(1)
  game.start_molt(1)
  once = copy game
  game.start_molt(each(1, 7))
  expect game == once
}

// The chick's molting week is half a year away.
test "a chick can start a molt from the week that it leaves the nest" {
  parent = Game(1).flock[0]
  var game = Game { ..Game(1), week: 12 }
  game.flock.push(Animal.hatchling(3, "Pip", parent.genes, parent, parent))
  for age in 0..=3 {
    game.larder = 40
    game.start_molt(3)
    expect game.larder == (if age < 3 { 40 } else { 34 })
    expect (game.flock[3].plumage.turn == 3) == (age == 3)
    game.fly_week()
  }
}

// Soot's only perfect feathers are the three that fall first.
test "starting a molt meets no goal, and takes none away" {
  met = each<List<Goal>>([], [:perfect_feather])
  var game = Game { ..Game(1), goals_met: met }
  for week in 0..12 {
    game.flock[0].live_week(week, if 2 <= week <= 4 { :feast } else { :enough }, true)
  }

  expect Goal.perfect_feather.is_met(game.flock, 0)
  game.start_molt(each(0, 1))
  expect game.larder == 18 and game.goals_met == met
}

// Fern's molt takes the whole year, and its last feather falls for Spring 1.
test "an animal that molts one a week is between molts for one week of the year" {
  var game = Game(1), weeks = List<Int>()
  for week in 0..50 {
    game.larder = 40
    if game.can_start_molt(2) { weeks.push(week) }
    game.fly_week()
  }

  expect weeks == [0, 24, 48]
}

// Plum's own week is 9. A molt that's started in week 1 has shed everything by then.
test "the yearly molt comes in its week, unless a started one is still under way" {
  (started, first_weeks) = each<(Int, List<Int>)>(
    (1, [1, 9, 33]),
    (2, [2, 33]),
    (8, [8, 33]),
    (9, [9, 33]),
    (15, [9, 33]),
    (16, [9, 16, 33]),
  )

  var game = Game(1), seen = List<Int>()
  for week in 0..40 {
    game.larder = 40
    if week == started { game.start_molt(1) }
    if empty_sockets(game.flock[1]).has(6) { seen.push(week) }
    game.fly_week()
  }

  expect seen == first_weeks
}

// The model is a queue of the sockets that have yet to fall, which a molt fills only if it's empty.
test "whenever molts are asked for, the feathers fall as a plain queue says, at 6 food a molt" (
  is_asked: [Bool; 7],
  pace: genes.Pace,
  molt_week: calendar.WeekOfYear,
) {
  set_time_limit(120s)
  var game = easy_round(8), waiting = List<Int>(), fallen = List<Int>()
  game.flock[1] = Animal.founder(1, "Plum", genes.Genes { ..genes.even_molter, pace, molt_week })
  order = genes.even_molter.order.sockets.map(socket => Int(socket))
  for week in 0..50 {
    game.larder = 40
    if is_asked[week % 7] {
      before = copy game
      game.start_molt(1)
      expect game.larder == (if waiting.is_empty() { 34 } else { 40 })
      expect game.flock[0] == before.flock[0] and game.flock[2] == before.flock[2]
      if waiting.is_empty() {
        fallen = order[..pace] + fallen
        waiting = copy order[pace..]
      }
    }

    expect empty_sockets(game.flock[1]) == fallen
    game.fly_week()
    if waiting.is_empty() and (week + 1) % 24 == molt_week { waiting = copy order }
    fallen = waiting[..min(pace, waiting.size)]
    waiting.remove_range(0, fallen.size)
  }
}
