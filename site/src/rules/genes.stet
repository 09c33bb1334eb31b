// What a chick gets from its parents.
import json { Json }
import random { Rng }
import ./anatomy { socket_count }
import ./calendar { WeekOfYear, weeks_in_year }
import ./journey { Nerve }
import ./molt_order { MoltOrder }
import ./wings { Reach }

// How many feathers fall in each week of the molt.
pub type Pace = Int where 1 <= it <= 3

// The color of an animal's sheen, in degrees round the color wheel.
pub type Hue = Int where 0 <= it < 360

pub data Genes {
  reach: Reach,
  order: MoltOrder,
  pace: Pace,
  molt_week: WeekOfYear,
  nerve: Nerve,
  hue: Hue,
}

pub Genes is Json

pub fn cross(one: Genes, other: Genes, edit rng: Rng) -> Genes {
  one_leads = rng.chance(0.5)
  first = if one_leads { one } else { other }
  second = if one_leads { other } else { one }

  // A rare change of pace lets a family regain a slow molt that it has lost.
  pace_drift = if rng.chance(0.3) { rng.below(3) - 1 } else { 0 }

  Genes {
    reach: (either(one.reach, other.reach, edit rng) + rng.below(13) - 5).clamp(80, 130),
    order: molt_order.inherit(first.order, second.order, rng.below(socket_count)),
    pace: (either(one.pace, other.pace, edit rng) + pace_drift).clamp(1, 3),
    molt_week: (either(one.molt_week, other.molt_week, edit rng) + rng.below(3) - 1).floor_mod(
      weeks_in_year
    ),
    nerve: either(one.nerve, other.nerve, edit rng),
    hue: (first.hue + rng.below(141) - 70).floor_mod(360),
  }
}

fn either<T: Copy>(one: T, other: T, edit rng: Rng) -> T {
  if rng.chance(0.5) { one } else { other }
}

// Each founder has one thing worth passing on, and one thing that grounds it.
pub const long_winged = Genes {
  reach: 108,
  order: molt_order.wing_by_wing,
  pace: 3,
  molt_week: 2,
  nerve: :bold,
  hue: 215,
}

pub const even_molter = Genes {
  reach: 98,
  order: molt_order.in_pairs,
  pace: 3,
  molt_week: 9,
  nerve: :sure,
  hue: 320,
}

pub const slow_molter = Genes {
  reach: 90,
  order: molt_order.tips_first,
  pace: 1,
  molt_week: 1,
  nerve: :wary,
  hue: 160,
}
