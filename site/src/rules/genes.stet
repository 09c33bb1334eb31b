// What a chick gets from its parents.
import json { Json }
import random { Rng }
import ./anatomy { socket_count }
import ./calendar { WeekOfYear, weeks_in_year }
import ./journey { Nerve }
import ./molt_order { MoltOrder }
import ./wings { Reach }

// How many feathers fall in each week of the molt.
pub type Pace = Int where 1 <= it <= 3

// The color of an animal's sheen, in degrees round the color wheel.
pub type Hue = Int where 0 <= it < 360

pub data Genes {
  reach: Reach,
  order: MoltOrder,
  pace: Pace,
  molt_week: WeekOfYear,
  nerve: Nerve,
  hue: Hue,
}

pub Genes is Json

// Each trait comes from one of the parents, give or take. The molt order starts like one's, and
// goes on like the other's.
pub spec fn Genes.takes_after(self, one: Genes, other: Genes) -> Bool {
  (@nerve == one.nerve or @nerve == other.nerve)
    and (-5 <= @reach - one.reach <= 7 or -5 <= @reach - other.reach <= 7)
    and (-1 <= @pace - one.pace <= 1 or -1 <= @pace - other.pace <= 1)
    and (is_within_a_week(@molt_week, one.molt_week)
      or is_within_a_week(@molt_week, other.molt_week))
    and (@order.is_cross_of(one.order, other.order) or @order.is_cross_of(other.order, one.order))
}

spec fn is_within_a_week(one: WeekOfYear, other: WeekOfYear) -> Bool {
  one == other or (one + 1) % weeks_in_year == other or (other + 1) % weeks_in_year == one
}

pub fn cross(one: Genes, other: Genes, edit rng: Rng) -> Genes {
  claim result.takes_after(one, other)

  // A copy of one parent's order would pass for a cut at 0, so this says that both are crossed.
  claim before molt_order.inherit(opening, rest, _) {
    (opening, rest) == (one.order, other.order) or (opening, rest) == (other.order, one.order)
  }

  one_leads = rng.chance(0.5)
  first = if one_leads { one } else { other }
  second = if one_leads { other } else { one }

  // A rare change of pace lets a family regain a slow molt that it has lost.
  pace_drift = if rng.chance(0.3) { rng.below(3) - 1 } else { 0 }

  Genes {
    reach: (either(one.reach, other.reach, edit rng) + rng.below(13) - 5).clamp(80, 130),
    order: molt_order.inherit(first.order, second.order, rng.below(socket_count)),
    pace: (either(one.pace, other.pace, edit rng) + pace_drift).clamp(1, 3),
    molt_week: (either(one.molt_week, other.molt_week, edit rng) + rng.below(3) - 1).floor_mod(
      weeks_in_year
    ),
    nerve: either(one.nerve, other.nerve, edit rng),
    hue: (first.hue + rng.below(141) - 70).floor_mod(360),
  }
}

fn either<T: Copy>(one: T, other: T, edit rng: Rng) -> T {
  if rng.chance(0.5) { one } else { other }
}

// Each founder has one thing worth passing on, and one thing that grounds it.
pub const long_winged = Genes {
  reach: 108,
  order: molt_order.wing_by_wing,
  pace: 3,
  molt_week: 2,
  nerve: :bold,
  hue: 215,
}

pub const even_molter = Genes {
  reach: 98,
  order: molt_order.in_pairs,
  pace: 3,
  molt_week: 9,
  nerve: :sure,
  hue: 320,
}

pub const slow_molter = Genes {
  reach: 90,
  order: molt_order.tips_first,
  pace: 1,
  molt_week: 1,
  nerve: :wary,
  hue: 160,
}
