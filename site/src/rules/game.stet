// The whole game, and the week that moves it on.
import json { Json }
import ./animal { Animal, Travel }
import ./calendar { Season }
import ./feather { Meal }
import ./forest { Perch, Perches }
import ./genes
import ./goals { Goal }
import ./journey { Journey }
import ./meals { Appetite }
import ./plumage { has_grown_on }
import ./weather { Wind }

pub const larder_size = 40
pub const molt_cost = 6

pub type Larder = Int where 0 <= it <= larder_size

// It takes two to breed, and the roost sleeps six. The oldest comes first.
pub const smallest_flock = 2
pub const largest_flock = 6
pub type Flock = List<Animal> where smallest_flock <= it.size <= largest_flock

pub data Game {
  // Eggs and winds are the only luck. They follow from this, so a reload can't change them.
  seed: u32,
  week: Size = 0,
  larder: Larder,
  flock: Flock,
  perches: Perches,
  // The chick that each egg would be. One of them may be hatched.
  clutch: List<Animal> = [],
  next_clutch_week: Size = 0,
  next_id: Size,
  // Counts the weeks flown since any animal touched the ground, even one that has been released.
  clear_weeks: Size = 0,
  goals_met: List<Goal> = [],
}

pub Game is Json

// One perch is left for the player to hang, and Fern can't fly the round without it.
pub fn Game.new(seed: u32) -> Game {
  Game {
    seed,
    next_id: 3,
    larder: 24,
    flock: [
      Animal.founder(0, "Soot", genes.long_winged),
      Animal.founder(1, "Plum", genes.even_molter),
      Animal.founder(2, "Fern", genes.slow_molter),
    ],
    perches: Perches([Perch { tree: :ginkgo, height: 12 }, Perch { tree: :redwood, height: 10 }]),
  }
}

pub fn Game.season(self) -> Season { calendar.season_of(@week) }

pub fn Game.wind(self) -> Wind? { weather.wind_in(@seed, @week) }

pub fn Game.plan_meal(edit self, id: Int, plan: Meal) {
  claim @flock.size == old @flock.size
  claim every i, before in old @flock {
    @flock[i].plan == (if before.id == id { plan } else { before.plan })
  }

  // A plan changes nothing else until the week is flown.
  claim identical(self, Game { ..old self, flock: @flock })
  claim every i, before in old @flock { @flock[i].differs_only_in_plan(before) }

  for edit member in @flock {
    if member.id == id { member.plan = plan }
  }
}

pub fn Game.can_start_molt(self, id: Int) -> Bool {
  claim result == (@larder >= 6 and @member(id) is some(found) and found.can_start_molt())
  claim if result and @member(id) is some(found) { found.age >= 3 and found.plumage.turn == 0 }

  @larder >= molt_cost and @member(id)?.can_start_molt() == true
}

spec fn has_feather_fallen(before: [Animal], after: [Animal]) -> Bool {
  any i, member in before {
    any socket, held in member.plumage.feathers {
      held is not none and after[i].plumage.feathers[socket] is none
    }
  }
}

// Does nothing unless the molt can be started.
pub fn Game.start_molt(edit self, id: Int) {
  claim if old @can_start_molt(id) {
    any i, before in old @flock { before.id == id and @flock[i].has_started_molt_from(before) }
  } else {
    identical(self, old self)
  }

  // No time passes, no goal comes or goes, and the other animals are left alone.
  claim identical(self, Game { ..old self, larder: @larder, flock: @flock })
  claim @flock.size == old @flock.size
  claim every i, before in old @flock { before.id == id or identical(@flock[i], before) }

  // It costs exactly 6, and nothing is paid unless feathers fall.
  claim @larder == old @larder - (if has_feather_fallen(old @flock, @flock) { 6 } else { 0 })

  at = @flock.find_where(member => member.id == id) else return
  if not @can_start_molt(id) { return }
  @flock[at].start_molt()
  @larder -= molt_cost
}

// One animal's week. A nestling has no journey.
pub data Outing { animal: Animal, journey: Journey?, appetite: Appetite, portion: Int }

pub fn Outing.meal(self) -> Meal {
  // It goes by the food that was served, whatever was planned.
  claim (result == :lean) == (@portion < @appetite.need)
  claim (result == :feast) == (@portion >= @appetite.need + 2)

  // An animal that gets all that it wanted has the meal that was planned.
  claim if @portion == @appetite.wanted() { result == @appetite.plan }

  @appetite.meal_from(@portion)
}

pub fn Outing.is_airborne(self) -> Bool { @journey?.is_airborne() == true }

pub fn Outing.is_grounded(self) -> Bool { @journey?.is_airborne() == false }

pub fn Outing.spoils_feathers(self) -> Bool {
  @meal() == :lean and @animal.plumage.growing_count() > 0
}

pub data Forecast { outings: List<Outing>, gathered: Int, eaten: Int, larder: Larder }

// A week has no luck in it, so this is just what `fly_week` will do.
pub fn Game.forecast(self) -> Forecast {
  // No food comes from nowhere, and none is lost unless the larder overflows.
  claim result.larder == min(larder_size, @larder + result.gathered - result.eaten)
  claim result.eaten <= @larder + result.gathered
  claim result.eaten == result.outings.sum(outing => outing.portion)
  claim result.gathered == @perches.food(calendar.season_of(@week))

  // Each animal is served its fair share of all the food that there is, by its own plan.
  claim every i, outing in result.outings { outing.appetite.plan == @flock[i].plan }
  claim every outing in result.outings {
    outing.portion == outing.appetite.wanted() or result.eaten == @larder + result.gathered
  }

  // Its need is for its own journey, and it never gets more than it wanted.
  claim every outing in result.outings {
    outing.appetite.need == meals.need_for(outing.journey)
      and 0 <= outing.portion <= outing.appetite.wanted()
  }

  // Nobody has more than it needs while another, which was meant to have enough, goes hungry.
  claim every hungry in result.outings {
    if hungry.appetite.plan != :lean and hungry.portion < hungry.appetite.need {
      every other in result.outings { other.portion <= other.appetite.need }
    }
  }

  // Nor does one go hungry if the food that's given to the hungry would have fed it in full.
  claim every hungry in result.outings {
    if hungry.appetite.plan != :lean and hungry.portion < hungry.appetite.need {
      result.outings.sum(other => if other.portion < other.appetite.need {
        other.portion
      } else {
        0
      }) < hungry.appetite.need
    }
  }

  // Each animal flies on its own wings, as they are this week, and in this week's wind.
  claim result.outings.size == @flock.size
  claim every i, outing in result.outings { identical(outing.animal, @flock[i]) }
  claim every i, outing in result.outings {
    identical(outing.journey, @flock[i].journey(@perches, @wind()))
  }

  // The claim above takes `@wind()` on trust. This says that it's the one that was foretold for
  // this week, and that nothing else in the game sways it.
  claim every outing in result.outings {
    if outing.journey is some(trip) { trip.wind == weather.wind_in(@seed, @week) }
  }

  wind = @wind()
  journeys = @flock.map(member => member.journey(@perches, wind))
  appetites = List.filled_by(@flock.size, i => Appetite {
    need: meals.need_for(journeys[i]),
    plan: @flock[i].plan,
  })

  gathered = @perches.food(@season())
  portions = meals.share(appetites, @larder + gathered)
  outings = List.filled_by(@flock.size, i => Outing {
    animal: @flock[i],
    journey: journeys[i],
    appetite: appetites[i],
    portion: portions[i],
  })

  eaten = portions.sum()
  Forecast { outings, gathered, eaten, larder: min(larder_size, @larder + gathered - eaten) }
}

spec fn stays_aloft(journey: Journey?) -> Bool {
  journey is some(trip) and every leg in trip.legs { leg.clears_ferns() }
}

pub fn Game.fly_week(edit self) {
  claim @week == old @week + 1 and @flock.size == old @flock.size
  claim @larder == old @forecast().larder
  claim identical(self, Game {
    ..old self,
    week: @week,
    larder: @larder,
    flock: @flock,
    clear_weeks: @clear_weeks,
    goals_met: @goals_met,
  })

  // The same animals are a week older, and each has molted by its own genes.
  claim every i, before in old @flock {
    @flock[i].id == before.id
      and @flock[i].genes == before.genes
      and @flock[i].generation == before.generation
      and @flock[i].plan == before.plan
      and @flock[i].age == before.age + 1
  }

  claim every i, before in old @flock { @flock[i].has_molted_from(before, old @week) }

  // A week counts toward an animal's run only if it glides above the ferns all the way round. Any
  // other week ends the run.
  claim every i, before in old @flock {
    @flock[i].weeks_aloft
      == (if stays_aloft(before.journey(old @perches, old @wind())) {
        before.weeks_aloft + 1
      } else {
        0
      })
  }

  // Only a gale week aloft adds to its count of them, which ends with its run and never exceeds it.
  spec was_gale = old @wind() is some(wind) and wind.strength == :gale
  claim every i, before in old @flock {
    @flock[i].gale_weeks
      == (if stays_aloft(before.journey(old @perches, old @wind())) {
        before.gale_weeks + Int(was_gale)
      } else {
        0
      })
  }

  claim every i, before in old @flock {
    before.gale_weeks > before.weeks_aloft or @flock[i].gale_weeks <= @flock[i].weeks_aloft
  }

  // The flock's run ends if anyone touches the ground. A chick in the nest counts neither way.
  spec is_clear = every before in old @flock {
    before.is_nestling() or stays_aloft(before.journey(old @perches, old @wind()))
  }

  spec has_flier = any before in old @flock { not before.is_nestling() }
  claim @clear_weeks == (if is_clear { old @clear_weeks + Int(has_flier) } else { 0 })
  claim @goals_met.has(:week_aloft) == (old @goals_met.has(:week_aloft) or @clear_weeks >= 1)
  claim @goals_met.has(:season_aloft) == (old @goals_met.has(:season_aloft) or @clear_weeks >= 6)

  // Feathers grow on the meal that was served, and a feast that was cut short is no feast.
  spec served = old @forecast().outings
  claim every i, member in @flock { member.is_hungry == (served[i].meal() == :lean) }
  claim every i, member in @flock {
    every socket, before in (old @flock)[i].plumage.feathers {
      member.plumage.feathers[socket] is none
        or has_grown_on(served[i].meal(), before, member.plumage.feathers[socket])
    }
  }

  claim every goal in old @goals_met { @goals_met.has(goal) }
  claim @goals_met.has(:year_aloft) == (old @goals_met.has(:year_aloft) or goals.is_winning(@flock))
  claim @goals_met.has(:storm_riders)
    == (old @goals_met.has(:storm_riders) or goals.has_ridden_gales(@flock))

  forecast = @forecast()
  for i, outing in forecast.outings {
    @flock[i].live_week(@week, outing.meal(), Travel.of(outing.journey))
  }

  if forecast.outings.any(outing => outing.is_grounded()) {
    @clear_weeks = 0
  } else if forecast.outings.any(outing => outing.is_airborne()) {
    @clear_weeks += 1
  }

  @larder = forecast.larder
  @week += 1
  @record_goals()
}

pub fn Game.member(self, id: Int) -> read Animal? {
  claim if result is some(found) {
    found.id == id and @flock.has(found)
  } else {
    every member in @flock { member.id != id }
  }

  @flock.first_where(member => member.id == id)
}

// A goal stays met, whatever happens later.
pub fn Game.record_goals(edit self) {
  claim identical(self, Game { ..old self, goals_met: @goals_met })
  claim every goal: Goal {
    @goals_met.has(goal) == ((old @goals_met).has(goal) or goal.is_met(@flock, @clear_weeks))
  }

  for goal in Goal.all {
    if not @goals_met.has(goal) and goal.is_met(@flock, @clear_weeks) { @goals_met.push(goal) }
  }
}
