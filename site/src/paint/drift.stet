// What drifts through the air: pollen, leaves or snow, and the feathers that have just been shed.
import browser
import random
import ../rules/animal { Animal }
import ../rules/calendar { Season }
import ../rules/weather { Wind }
import ./gusts
import ./shapes { Pen, mix, oval }
import ./stage { ground, width }

// `fall` is in pixels a second.
data Flurry { color: Text, count: Int, length: F64, breadth: F64, fall: F64 }

table flurry_of(season: Season) -> Flurry {
  :spring => Flurry { color: "#fff8d0", count: 20, length: 2.5, breadth: 1.5, fall: 12.0 }
  :summer => Flurry { color: "#ffe98a", count: 16, length: 1.8, breadth: 1.8, fall: -6.0 }
  :autumn => Flurry { color: "#dd9420", count: 26, length: 5.0, breadth: 2.6, fall: 30.0 }
  :winter => Flurry { color: "#ffffff", count: 70, length: 2.2, breadth: 2.2, fall: 36.0 }
}

pub fn paint(pen: Pen, season: Season, wind: Wind?, clock: F64) {
  flurry = flurry_of(season)
  var rng = random.new(7)
  pen.fill_style = flurry.color
  for _ in 0..flurry.count {
    time = clock * mix(0.6, 1.3, rng.float()) + rng.float() * 100.0
    start = rng.float() * width
    x = if wind is some(blowing) {
      gusts.carried(blowing, start, time)
    } else {
      (start + time * 9.0 + time.sin() * 14.0).floor_mod(width)
    }

    oval(pen, x, (time * flurry.fall).floor_mod(ground), flurry.length, flurry.breadth, tilt: time)
  }
}

// One feather rocks down from the roost for each of the animal's empty sockets.
pub fn paint_shed_feathers(pen: Pen, animal: Animal, wind: Wind?, clock: F64) {
  if animal.is_nestling() { return }
  is_blown_back = wind?.headwind_half() == :way_out
  var rng = random.new(animal.id)
  for _ in 0..animal.plumage.feathers.count(held => held is none) {
    share = (clock / 9.0 + rng.float()).floor_mod(1.0)
    swing = (share * 22.0).sin()
    along = if is_blown_back { 1.0 - share } else { share }
    at = stage.at(2.0 + along * mix(3.0, 8.0, rng.float()) + swing, mix(19.0, 3.0, share))
    pen.fill_style = "hsl({animal.genes.hue} 50% 30% / {min(share, 1.0 - share) * 8.0})"
    oval(pen, at.x, at.y, 11.0, 2.6, tilt: -swing * 0.6)
  }
}
