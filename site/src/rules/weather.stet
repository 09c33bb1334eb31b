// When the wind blows. It follows from the game's seed and the week alone, so it needs no saving.
import random
import ./calendar { weeks_in_season }

const weeks_in_spell = 2

// Seasons are counted from 0 at the start of the game, so these open Years 2 and 3.
const first_windy_season = 4
const first_gale_season = 8

pub table Direction | label: Str {
  east              | "East"
  west              | "West"
}

// `push` is how much it lengthens a meter against it, and shortens one with it, as a percentage.
pub table Strength | push: Int {
  breeze           | 25
  gale             | 50
}

// The round turns for home at the redwood.
pub table Half | label: Str {
  way_out      | "the way out"
  way_home     | "the way home"
}

// A calm week's `Wind?` is none.
pub data Wind { from: Direction, strength: Strength }

// The half of the round in which it's against the flock. It's behind them in the other.
pub fn Wind.headwind_half(self) -> Half {
  if @from == :east { :way_out } else { :way_home }
}

// What a meter counts as in this half, in centimeters.
pub fn Wind.meter_in(self, half: Half) -> Int {
  if half == @headwind_half() { 100 + @strength.push } else { 100 - @strength.push }
}

pub data Spell { first_week: Int, wind: Wind }

fn spell_in(seed: u32, season: Size) -> Spell {
  require season >= first_windy_season
  claim season * 6 <= result.first_week and result.first_week + 2 <= (season + 1) * 6
  claim (result.wind.strength == :breeze) == (season < 8)

  // Eggs take the streams from 0 up.
  var rng = random.stream(seed, -Int(season))
  first_week = season * weeks_in_season + rng.below(weeks_in_season - weeks_in_spell + 1)
  from = Direction.all[rng.below(Direction.all.size)]
  strength: Strength = if season < first_gale_season { :breeze } else { :gale }
  Spell { first_week, wind: Wind { from, strength } }
}

// The spell that's blowing in this week, or else the next to come.
pub fn current_or_next(seed: u32, week: Size) -> Spell {
  season = max(first_windy_season, week / weeks_in_season)
  spell = spell_in(seed, season)
  if week < spell.first_week + weeks_in_spell { spell } else { spell_in(seed, season + 1) }
}

pub fn wind_in(seed: u32, week: Size) -> Wind? {
  // Year 1 is calm, Year 2 has breezes, and later years have gales.
  claim if result is some(wind) { week >= 24 and (wind.strength == :breeze) == (week < 48) }

  spell = current_or_next(seed, week)
  if spell.first_week <= week { spell.wind } else { none }
}

// The air that a look ahead is flown in. A game has the winds of its seed.
pub type Air = calm | winds(seed: u32)

pub fn Air.wind_in(self, week: Size) -> Wind? {
  match self {
    :calm => none
    :winds(seed) => wind_in(seed, week)
  }
}

// From Year 2, each season has one wind for two weeks in a row, and is otherwise calm.
pub proof fn each_season_has_one_spell(seed: u32, week: Size) {
  require week >= 24

  spec spell = spell_in(seed, week / 6)
  claim spell.first_week / 6 == week / 6 and (spell.first_week + 1) / 6 == week / 6
  claim wind_in(seed, week)
    == (if spell.first_week <= week <= spell.first_week + 1 { some(spell.wind) } else { none })
}

// The spell that's foretold comes in just the week that's named, and every week until then is calm.
pub proof fn foretold_wind_comes(seed: u32, today: Size, week: Size) {
  spec spell = current_or_next(seed, today)
  claim if today <= week < spell.first_week { wind_in(seed, week) is none }
  claim if spell.first_week <= week <= spell.first_week + 1 { wind_in(seed, week) == spell.wind }
  claim today <= spell.first_week + 1
}
