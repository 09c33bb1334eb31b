// The steps toward a family that stays airborne all year, and then rides out the gales.
import json { Json }
import ./animal { Animal }
import ./calendar { weeks_in_season, weeks_in_year }
import ./feather { Feather }

pub const family_size = 4

pub table Goal    | title: Str          | task: Str {
  week_aloft      | "Off the ground"    | "Fly a week in which nobody touches the ground."
  perfect_feather | "A perfect feather" | "Serve feasts for all three weeks that a feather grows."
  chick           | "Something hatched" | "Pair two animals in the nest, and hatch an egg."
  season_aloft    | "A season aloft"    | "Keep everyone off the ground for 6 weeks."
  grandchick      | "Third generation"  | "Hatch the chick of one of your chicks."
  long_glide      | "Five to one"       | "Raise an animal that glides 5 m for each that it drops."
  year_aloft      | "Airborne all year" | "Have four of your chicks with 24 weeks aloft at once."
  storm_riders    | "Storm riders"      | "Have four of your chicks each fly 8 gale weeks without touching the ground."
}

pub Goal is Json

// Four chicks that were hatched here have each been off the ground for 24 weeks.
pub spec fn is_winning(flock: [Animal]) -> Bool {
  flock.count(member => member.generation >= 2 and member.weeks_aloft >= 24) >= 4
}

// Four chicks that were hatched here each have 8 gale weeks in their present runs aloft.
pub spec fn has_ridden_gales(flock: [Animal]) -> Bool {
  flock.count(member => member.generation >= 2 and member.gale_weeks >= 8) >= 4
}

pub fn Goal.is_met(self, flock: [Animal], clear_weeks: Size) -> Bool {
  claim if self == :year_aloft { result == is_winning(flock) }
  claim if self == :storm_riders { result == has_ridden_gales(flock) }

  match self {
    :week_aloft => clear_weeks >= 1
    :perfect_feather => flock.any(member => member.plumage.feathers.has(Feather.grown_on(:feast)))
    :chick => flock.any(member => member.was_hatched_here())
    :season_aloft => clear_weeks >= weeks_in_season
    :grandchick => flock.any(member => member.generation >= 3)
    :long_glide => flock.any(member => member.wings().glide() >= 500)
    :year_aloft => Tally.weeks_aloft.is_reached_by_family(flock)
    :storm_riders => Tally.gale_weeks.is_reached_by_family(flock)
  }
}

// The goal to work toward. Up to the win, that's the first that isn't met. After it, only Storm
// riders is offered, even if an earlier goal was missed.
pub fn next(met: [Goal]) -> Goal? {
  if not met.has(:year_aloft) { return Goal.all.first_where(goal => not met.has(goal)) }
  if met.has(:storm_riders) { none } else { :storm_riders }
}

// What the last two goals count in each chick's present run, and how many it needs.
pub table Tally | target: Int {
  weeks_aloft   | weeks_in_year
  gale_weeks    | 8
}

pub fn Tally.count_for(self, animal: Animal) -> Size {
  match self {
    :weeks_aloft => animal.weeks_aloft
    :gale_weeks => animal.gale_weeks
  }
}

fn Tally.is_reached_by_family(self, flock: [Animal]) -> Bool {
  flock.count(member => member.was_hatched_here() and @count_for(member) >= @target) >= family_size
}

// The chicks that have the highest counts, and no more of them than make a family.
pub fn family(flock: [Animal], tally: Tally) -> List<Animal> {
  var chicks = flock.filter(member => member.was_hatched_here())
  chicks.sort_by(chick => -Int(tally.count_for(chick)))
  chicks.truncate(family_size)
  chicks
}
