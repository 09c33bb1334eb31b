// The picture follows the legs that the rules planned.
import ../rules/feather { Feather, Meal }
import ../rules/forest { Perch, Perches, Tree }
import ../rules/journey { Crossing, Nerve, Stop }
import ../rules/molt_order
import ../rules/plumage { Plumage }
import ../rules/weather { Wind }
import ../rules/wings { Reach, Wings }

// Each move's gait and where it ends, from a perch at 10 m to one at 8 m that's 30 m on.
fn strokes(crossing: Crossing) -> List<(Gait, Point)> {
  from = Stop { tree: none, x: 0, height: 1000, top: 2000 }
  to = Stop { tree: none, x: 3000, height: 800, top: 2000 }
  moves_for(Leg { from, to, crossing }).map(move => (move.gait, move.to))
}

const perch = stage.at(30.0, 8.0)
const launch = stage.at(0.0, 15.0)

test "a glide is drawn from its launch to the perch" {
  expect strokes(:glide(1000, 800)) == [(:gliding, perch)]
  expect strokes(:glide(1500, 800)) == [(:climbing, launch), (:gliding, perch)]
}

test "one that falls short climbs the rest, and one that crashes tumbles to the ground first" {
  expect strokes(:glide(1500, 600))
    == [(:climbing, launch), (:gliding, stage.at(30.0, 6.0)), (:climbing, perch)]
  expect strokes(:glide(1500, 300)) == [
    (:climbing, launch),
    (:gliding, stage.at(30.0, 3.0)),
    (:tumbling, stage.at(30.0, 0.0)),
    (:climbing, perch),
  ]
}

test "a climb goes down one trunk, across the ground and up the next" {
  expect strokes(:climb)
    == [(:climbing, stage.at(0.0, 0.0)), (:running, stage.at(30.0, 0.0)), (:climbing, perch)]
}

type Rank = Int where 0 <= it < 6

test "any trip is unbroken, and is red and meets the ground just if the animal does" (
  meal: Meal,
  reach: Reach,
  nerve: Nerve,
  hung: List<(Tree, u8)>,
  rank: Rank,
  wind: Wind?,
) {
  wings = Wings(Plumage(molt_order.in_pairs, Feather.grown_on(meal)), reach)
  journey = Journey(
    wings,
    nerve,
    Perches(hung.map(((tree, height)) => Perch.nearest(tree, height % 25))),
    wind,
  )
  path = trip(journey, rank)
  expect path[0].from == resting_place(rank, 0) and path.last()?.to == resting_place(rank, 92)
  for i in 1..path.size { expect path[i].from == path[i - 1].to }

  expect path.count(move => move.gait == :gliding)
    == journey.legs.count(leg => leg.crossing != :climb)
  expect path.any(move => move.to.y >= stage.ground) == not journey.is_airborne()
  expect path.any(move => move.is_trouble) == not journey.is_airborne()
}
