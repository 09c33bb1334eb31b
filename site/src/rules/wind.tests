// What wind does to a game's week. When it blows is tested in weather.tests.
import ../samples { east_breeze, east_gale, spring_in, west_gale }
import ./forest { Perch, Tree }
import ./game { Forecast, Game }
import ./journey { Leg, Outcome }
import ./weather { Wind }

fn needs(week: Forecast) -> List<Int> { week.outings.map(outing => outing.appetite.need) }

fn grounded(week: Forecast) -> List<Bool> { week.outings.map(outing => outing.is_grounded()) }

// Each animal's leg across this gap.
fn legs_at(gap: Int, week: Forecast) -> List<Leg> {
  week.outings.filter_map(outing => outing.journey?.legs[gap])
}

test "an east breeze carries Fern home, and a west gale grounds everyone" {
  heights = [(Tree.ginkgo, 12), (:redwood, 10)]
  calm = spring_in(none, heights).forecast()
  expect grounded(calm) == [false, false, true] and legs_at(2, calm)[2].crossing == :climb

  breezy = spring_in(east_breeze, heights).forecast()
  expect grounded(breezy) == [false; 3] and needs(breezy) == [4, 5, 5]
  expect legs_at(2, breezy)[2].crossing == :glide(2135, 1000)

  var game = spring_in(west_gale, heights)
  expect legs_at(2, game.forecast()).map(leg => leg.outcome()) == [Outcome.climbed; 3]
  expect needs(game.forecast()) == [6, 6, 6]
  game.fly_week()
  expect game.larder == 19
}

test "the three tall trees are safe in a west gale, but need a lower perch in an east one" {
  heights = [(Tree.ginkgo, 10), (:redwood, 10), (:larch, 10)]
  expect grounded(spring_in(west_gale, heights).forecast()) == [false; 3]

  var game = spring_in(east_gale, heights)
  expect grounded(game.forecast()) == [false, false, true]
  expect legs_at(1, game.forecast())[2].crossing == :climb
  game.perches.place(Perch { tree: :redwood, height: 9 })
  expect grounded(game.forecast()) == [false; 3] and needs(game.forecast()) == [4, 5, 5]
}

test "a bold animal falls further short in a headwind, though its glide is the same" {
  (wind, arrival, outcome) = each<(Wind?, Int, Outcome)>(
    (none, 430, :fell_short),
    (east_breeze, 408, :fell_short),
    (east_gale, 390, :crashed),
  )

  week = spring_in(wind, [(:ginkgo, 10), (:redwood, 5), (:larch, 10)]).forecast()
  leg = legs_at(1, week)[0]
  :glide(launch, met_at) = leg.crossing else panic("Soot leaps")
  expect met_at == arrival and leg.outcome() == outcome
  expect grounded(week)[0] == (outcome == :crashed)
  expect wind != east_gale or launch == 1244
  expect week.outings[0].journey?.wings == Game(1).flock[0].wings()
}
