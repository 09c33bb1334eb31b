// The animals in the forest.
import browser
import math { pi }
import ../rules/forest
import ../rules/game { Outing }
import ../rules/genes { Hue }
import ../rules/wings { Wings }
import ./motion { Move }
import ./raptor
import ./shapes { Pen, Point }
import ./stage

// Pixels to the millimeter. That's far larger than life, so that a gap in a wing can be seen.
const size = 0.115

// `flown` is how many seconds of the week have been shown, and `clock` drives the fidgeting.
pub fn paint(pen: Pen, outing: Outing, rank: Int, flown: F64, clock: F64) {
  hue = outing.animal.genes.hue
  phase = clock + F64(rank) * 2.3
  journey = outing.journey else {
    nest = stage.at(F64(rank % 2) - 0.5, F64(forest.roost_height) + 0.6)
    return paint_resting(pen, outing.animal.wings(), hue, nest, phase, scale: size * 0.6)
  }

  seconds = flown - F64(rank) * motion.head_start
  if seconds <= 0.0 {
    paint_resting(pen, journey.wings, hue, motion.resting_place(rank, 0), phase)
  } else if motion.progress(motion.trip(journey, rank), seconds) is some((move, share)) {
    paint_moving(pen, journey.wings, hue, move, share)
  } else {
    paint_resting(pen, journey.wings, hue, motion.resting_place(rank, forest.ring_length), phase)
  }
}

// A faint likeness early in each glide that the animal means to try.
pub fn paint_preview(pen: Pen, outing: Outing) {
  journey = outing.journey else return
  pen.global_alpha = 0.5
  for move in motion.moves(journey) {
    if move.gait == :gliding {
      paint_moving(pen, journey.wings, outing.animal.genes.hue, move, 0.28)
    }
  }

  pen.global_alpha = 1
}

// Now and then a resting animal stretches its wings.
fn paint_resting(pen: Pen, wings: Wings, hue: Hue, at: Point, phase: F64, scale: F64 = size) {
  pen.save()
  pen.translate(at.x, at.y)
  pen.rotate((phase * 0.7).sin() * 0.08)
  pen.scale(scale, scale)
  raptor.paint(pen, wings, hue, spread: ((phase * 0.8).sin() * 4.0 - 3.0).clamp(0.0, 0.8))
  pen.restore()
}

fn paint_moving(pen: Pen, wings: Wings, hue: Hue, move: Move, share: F64) {
  (at, ahead) = (move.point_at(share), move.point_at(share + 0.01))
  heading = (ahead.y - at.y).atan2(ahead.x - at.x)
  seconds = share * move.seconds()
  (sway, spread) = match move.gait {
    :gliding => {
      // Badly balanced wings wobble, and every glide ends by rearing up to meet the trunk.
      wobble = F64(100 - wings.balance()) / 110.0 * (seconds * 12.0).sin()
      flare = max(0.0, share - 0.85) * 9.0
      (wobble - flare, min(1.0, seconds * 8.0))
    }
    :tumbling => (share * 2.0 * pi, 0.6)
    :climbing | :running => ((seconds * 26.0).sin() * 0.09, 0.0)
  }

  pen.save()
  pen.translate(at.x, at.y)
  pen.rotate(heading + sway + pi / 2.0)
  pen.scale(size, size)
  raptor.paint(pen, wings, hue, spread: spread)
  pen.restore()
}
