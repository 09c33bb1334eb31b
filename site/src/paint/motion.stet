// Turns a journey into the strokes of its path on the canvas.
import math { pi }
import ../rules/journey { Journey, Leg }
import ./shapes { Point, mix }
import ./stage

// `speed` is in pixels a second.
pub table Gait | speed: F64 {
  climbing     | 210.0
  gliding      | 230.0
  running      | 260.0
  tumbling     | 110.0
}

pub data Move { gait: Gait, from: Point, to: Point, is_trouble: Bool }

pub fn moves(journey: Journey) -> List<Move> { journey.legs.flat_map(moves_for) }

fn spot(x: Int, height: Int) -> Point { stage.at(F64(x) / 100.0, F64(height) / 100.0) }

fn moves_for(leg: Leg) -> List<Move> {
  var steps = List<(Gait, Point)>()
  match leg.crossing {
    :climb => steps.extend([(:climbing, spot(leg.from.x, 0)), (:running, spot(leg.to.x, 0))])
    :glide(launch, arrival) => {
      steps.extend([(:climbing, spot(leg.from.x, launch)), (:gliding, spot(leg.to.x, arrival))])
      if leg.touches_ground() { steps.push((:tumbling, spot(leg.to.x, 0))) }
    }
  }

  steps.push((:climbing, spot(leg.to.x, leg.to.height)))

  var found = List<Move>(), from = spot(leg.from.x, leg.from.height)
  for (gait, to) in steps {
    if from != to {
      found.push(Move { gait, from, to, is_trouble: leg.touches_ground() })
    }

    from = to
  }

  found
}

// A glide dives a little and then levels out, but its two ends are just where the rules put them.
pub fn Move.point_at(self, share: F64) -> Point {
  sag = if @gait == :gliding { (share * pi).sin() * (@to.y - @from.y) * 0.25 } else { 0.0 }
  Point(mix(@from.x, @to.x, share), mix(@from.y, @to.y, share) + sag)
}
