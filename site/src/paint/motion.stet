// Turns a journey into the strokes of its path on the canvas.
import math { pi }
import ../rules/forest
import ../rules/game { Outing }
import ../rules/journey { Journey, Leg }
import ./shapes { Point, mix }
import ./stage

// `speed` is in pixels a second.
pub table Gait | speed: F64 {
  climbing     | 210.0
  gliding      | 230.0
  running      | 260.0
  tumbling     | 110.0
}

pub data Move { gait: Gait, from: Point, to: Point, is_trouble: Bool = false }

pub fn moves(journey: Journey) -> List<Move> { journey.legs.flat_map(moves_for) }

fn spot(x: Int, height: Int) -> Point { stage.at(F64(x) / 100.0, F64(height) / 100.0) }

fn moves_for(leg: Leg) -> List<Move> {
  var steps = List<(Gait, Point)>()
  match leg.crossing {
    :climb => steps.extend([(:climbing, spot(leg.from.x, 0)), (:running, spot(leg.to.x, 0))])
    :glide(launch, arrival) => {
      steps.extend([(:climbing, spot(leg.from.x, launch)), (:gliding, spot(leg.to.x, arrival))])
      if leg.touches_ground() { steps.push((:tumbling, spot(leg.to.x, 0))) }
    }
  }

  steps.push((:climbing, spot(leg.to.x, leg.to.height)))

  var found = List<Move>(), from = spot(leg.from.x, leg.from.height)
  for (gait, to) in steps {
    if from != to {
      found.push(Move { gait, from, to, is_trouble: leg.touches_ground() })
    }

    from = to
  }

  found
}

// A glide dives a little and then levels out, but its two ends are just where the rules put them.
pub fn Move.point_at(self, share: F64) -> Point {
  sag = if @gait == :gliding { (share * pi).sin() * (@to.y - @from.y) * 0.25 } else { 0.0 }
  Point(mix(@from.x, @to.x, share), mix(@from.y, @to.y, share) + sag)
}

pub fn Move.seconds(self) -> F64 { @from.distance_to(@to) / @gait.speed }

// The animals set off one after another, this many seconds apart.
pub const head_start = 0.5

// Where each of the flock clings to the roost, which is at both ends of the ring.
pub fn resting_place(rank: Int, meters_across: Int) -> Point {
  side = if rank % 2 == 0 { -1.0 } else { 1.0 }
  stage.at(F64(meters_across) + side, [20.0, 15.5, 6.5, 21.0, 14.5, 7.0][rank])
}

// The journey's moves, with those that take this animal from its resting place and back to it.
pub fn trip(journey: Journey, rank: Int) -> List<Move> {
  var path = moves(journey)
  home = path[path.size - 1].to
  if path[0].gait == :climbing { _ = path.remove(0) }
  leaving = Move { gait: :climbing, from: resting_place(rank, 0), to: path[0].from }
  returning = Move { gait: :climbing, from: home, to: resting_place(rank, forest.ring_length) }
  [leaving] + path + [returning]
}

// The move that's under way after so long, and how much of it is done. It's none once the trip is
// over.
pub fn progress(path: [Move], seconds: F64) -> (Move, F64)? {
  var left = seconds
  for move in path {
    if left < move.seconds() { return (move, left / move.seconds()) }
    left -= move.seconds()
  }

  none
}

// How long it is until the last animal is home.
pub fn week_seconds(outings: [Outing]) -> F64 {
  var longest = 0.0
  for rank, outing in outings {
    path = trip(outing.journey else continue, rank)
    longest = max(longest, F64(rank) * head_start + path.sum(move => move.seconds()))
  }

  longest
}
