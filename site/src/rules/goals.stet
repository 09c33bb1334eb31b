// The steps toward a family that stays airborne all year, and then rides out the gales.
import json { Json }
import ./animal { Animal }
import ./calendar { weeks_in_season, weeks_in_year }
import ./feather { Feather }

pub const family_size = 4
pub const gale_weeks_to_ride = 8

pub table Goal    | title: Str          | task: Str {
  week_aloft      | "Off the ground"    | "Fly a week in which nobody touches the ground."
  perfect_feather | "A perfect feather" | "Serve feasts for all three weeks that a feather grows."
  chick           | "Something hatched" | "Pair two animals in the nest, and hatch an egg."
  season_aloft    | "A season aloft"    | "Keep everyone off the ground for 6 weeks."
  grandchick      | "Third generation"  | "Hatch the chick of one of your chicks."
  long_glide      | "Five to one"       | "Raise an animal that glides 5 m for each that it drops."
  year_aloft      | "Airborne all year" | "Have four of your chicks with 24 weeks aloft at once."
  storm_riders    | "Storm riders"      | "Have four of your chicks each fly 8 gale weeks without touching the ground."
}

pub Goal is Json

// Four chicks that were hatched here have each been off the ground for 24 weeks.
pub spec fn is_winning(flock: [Animal]) -> Bool {
  flock.count(member => member.generation >= 2 and member.weeks_aloft >= 24) >= 4
}

// Four chicks that were hatched here each have 8 gale weeks in their present runs aloft.
pub spec fn has_ridden_gales(flock: [Animal]) -> Bool {
  flock.count(member => member.generation >= 2 and member.gale_weeks >= 8) >= 4
}

pub fn Goal.is_met(self, flock: [Animal], clear_weeks: Size) -> Bool {
  claim if self == :year_aloft { result == is_winning(flock) }
  claim if self == :storm_riders { result == has_ridden_gales(flock) }

  match self {
    :week_aloft => clear_weeks >= 1
    :perfect_feather => flock.any(member => member.plumage.feathers.has(Feather.grown_on(:feast)))
    :chick => flock.any(member => member.generation >= 2)
    :season_aloft => clear_weeks >= weeks_in_season
    :grandchick => flock.any(member => member.generation >= 3)
    :long_glide => flock.any(member => member.wings().glide() >= 500)
    :year_aloft => flock.count(is_chick_with_a_year_aloft) >= family_size
    :storm_riders => flock.count(is_storm_rider) >= family_size
  }
}

fn is_chick_with_a_year_aloft(animal: Animal) -> Bool {
  animal.generation >= 2 and animal.weeks_aloft >= weeks_in_year
}

fn is_storm_rider(animal: Animal) -> Bool {
  animal.generation >= 2 and animal.gale_weeks >= gale_weeks_to_ride
}

// The animals hatched here that have been off the ground for longest.
pub fn family(flock: [Animal]) -> List<Animal> { leading_chicks(flock, chick => chick.weeks_aloft) }

// Those that have flown the most gale weeks since they last touched it.
pub fn riders(flock: [Animal]) -> List<Animal> { leading_chicks(flock, chick => chick.gale_weeks) }

fn leading_chicks(flock: [Animal], weeks: fn(Animal) -> Size) -> List<Animal> {
  var hatched = flock.filter(member => member.generation >= 2)
  hatched.sort_by(member => -Int(weeks(member)))
  hatched.truncate(family_size)
  hatched
}
