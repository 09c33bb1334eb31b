// One microraptor, and what a week does to it.
import json { Json }
import ./anatomy { socket_count }
import ./calendar { weeks_in_year }
import ./feather { Feather, Meal, weeks_to_grow }
import ./forest { Perches }
import ./genes { Genes }
import ./journey { Journey, estimate }
import ./plumage { Plumage, has_grown_on }
import ./weather { Air, Wind }
import ./wings { Glide, Wings }

pub const adult_age = 8

pub type Animal {
  pub readonly key id: Int,
  pub readonly name: Text,
  pub readonly parents: List<Text> = [],
  pub readonly generation: Size = 1,
  // In weeks.
  pub readonly age: Size = 0,
  pub readonly genes: Genes,
  pub readonly plumage: Plumage,
  pub plan: Meal = :enough,
  pub readonly is_hungry: Bool = false,
  // Counts the weeks flown since it last touched the ground.
  pub readonly weeks_aloft: Size = 0,
  // Counts the weeks of gale among those.
  pub readonly gale_weeks: Size = 0,
}
  // Its feathers are replaced in the order that it inherited.
  claim @plumage.order == @genes.order

pub Animal is Json

pub fn Animal.founder(id: Int, name: Str, genes: Genes) -> Animal {
  claim result.genes == genes and result.generation == 1 and result.weeks_aloft == 0
  claim result.gale_weeks == 0

  Animal {
    id,
    name,
    age: weeks_in_year,
    genes,
    plumage: Plumage(genes.order, Feather.grown_on(:enough)),
  }
}

pub spec fn Animal.is_new_chick_of(self, one: Animal, other: Animal) -> Bool {
  @generation == max(one.generation, other.generation) + 1
    and @age == 0
    and @weeks_aloft == 0
    and @gale_weeks == 0
    and every held in @plumage.feathers { held is none }
}

pub fn Animal.hatchling(id: Int, name: Str, genes: Genes, one: Animal, other: Animal) -> Animal {
  claim result.id == id and identical(result.genes, genes) and result.is_new_chick_of(one, other)

  Animal {
    id,
    name,
    parents: [one.name, other.name],
    generation: max(one.generation, other.generation) + 1,
    genes,
    plumage: Plumage(genes.order, none),
    plan: :feast,
  }
}

pub spec fn Animal.differs_only_in_plan(self, other: Animal) -> Bool {
  identical(self, Animal { ..other, plan: @plan })
}

pub fn Animal.wings(self) -> Wings {
  claim result.are_made_of(@plumage.feathers, @genes.reach)

  Wings(@plumage, @genes.reach)
}

// The founders are wild, and are the first generation.
pub fn Animal.was_hatched_here(self) -> Bool { @generation >= 2 }

// A chick stays in the nest while it grows its first feathers, all at once.
pub fn Animal.is_nestling(self) -> Bool {
  claim result == (@age < 3)

  @age < weeks_to_grow
}

pub fn Animal.journey(self, perches: Perches, wind: Wind?) -> Journey? {
  claim (result is none) == @is_nestling()
  claim if result is some(journey) { identical(journey.wings, @wings()) }
  claim if result is some(journey) { journey.goes_round(perches.all()) and journey.wind == wind }

  // It attempts only the glides that its own estimate allows in this wind, by the nerve that it was
  // born with.
  claim if result is some(journey) { journey.nerve == @genes.nerve }
  claim if result is some(journey) {
    every leg in journey.legs {
      leg.follows_estimate(estimate(@wings().glide(), @genes.nerve), wind)
    }
  }

  // Unless it was born bold, it finishes every glide that it starts.
  claim if result is some(journey) and @genes.nerve != :bold {
    every leg in journey.legs { leg.outcome() is :glided | :climbed }
  }

  if @is_nestling() { none } else { Journey(@wings(), @genes.nerve, perches, wind) }
}

// Whether the socket is among the next week's worth in the inherited order.
spec fn Animal.is_due(self, socket: Int) -> Bool { @is_among_next(@genes.pace, socket) }

spec fn Animal.is_among_next(self, turns: Int, socket: Int) -> Bool {
  any step in 0..turns {
    @genes.order.sockets[(@plumage.turn + step) % socket_count] == socket
  }
}

// Whether it has shed just what it should have by the end of this week. A molt starts in time for
// the inherited week, unless the animal is still in the nest, and then goes on at the inherited
// pace.
pub spec fn Animal.has_molted_from(self, before: Animal, week: Size) -> Bool {
  molts = before.plumage.turn > 0 or (before.age >= 2 and (week + 1) % 24 == before.genes.molt_week)
  @plumage.turn
      == (if molts { (before.plumage.turn + before.genes.pace) % socket_count } else { 0 })
    and every socket in 0..socket_count {
      (@plumage.feathers[socket] is none) == (molts and before.is_due(socket))
    }
}

// Where an animal spent a week. One that stayed aloft did so in that week's wind.
pub type Travel = in_nest | grounded | aloft(Wind?)

pub fn Travel.of(journey: Journey?) -> Travel {
  trip = journey else return :in_nest
  if trip.is_airborne() { :aloft(trip.wind) } else { :grounded }
}

// Feathers fall at the end of a week, so that the next one is planned with its gaps in plain view.
pub fn Animal.live_week(edit self, week: Size, meal: Meal, travel: Travel) {
  claim identical(self, Animal {
    ..old self,
    age: @age,
    plumage: @plumage,
    is_hungry: @is_hungry,
    weeks_aloft: @weeks_aloft,
    gale_weeks: @gale_weeks,
  })

  claim @age == old @age + 1
  claim @weeks_aloft == (if travel is :aloft(_) { old @weeks_aloft + 1 } else { 0 })
  claim @gale_weeks
    == (if travel is :aloft(wind) { old @gale_weeks + Int(wind?.strength == :gale) } else { 0 })

  // It never loses a grown feather, or has one change, unless that feather's turn has come.
  claim every socket, before in old @plumage.feathers {
    before?.is_grown() != true or @plumage.feathers[socket] == before or (old self).is_due(socket)
  }

  claim @has_molted_from(old self, week)

  // No week leaves it unable to start a molt, unless it's in the nest or in the middle of one.
  claim @can_start_molt() == (@age >= 3 and @plumage.turn == 0)

  // Every feather that it keeps has grown on this meal.
  claim @is_hungry == (meal == :lean)
  claim every socket, before in old @plumage.feathers {
    @plumage.feathers[socket] is none or has_grown_on(meal, before, @plumage.feathers[socket])
  }

  @plumage.grow(meal)
  @is_hungry = meal == :lean
  @age += 1
  if travel is :aloft(wind) {
    @weeks_aloft += 1
    if wind?.strength == :gale { @gale_weeks += 1 }
  } else {
    @weeks_aloft = 0
    @gale_weeks = 0
  }

  is_molt_due = (week + 1) % weeks_in_year == @genes.molt_week and not @is_nestling()
  if is_molt_due or @is_molting() { @shed_due_feathers() }
}

// Whether a molt has begun, and has feathers still to shed.
pub fn Animal.is_molting(self) -> Bool { @plumage.turn > 0 }

fn Animal.shed_due_feathers(edit self) {
  for fallen in 0..@genes.pace {
    invariant @plumage.turn == (old @plumage.turn + fallen) % socket_count
    invariant every socket in 0..socket_count {
      @plumage.feathers[socket]
        == (if (old self).is_among_next(fallen, socket) {
          none
        } else {
          (old @plumage.feathers)[socket]
        })
    }

    @plumage.shed_next()
  }
}

// Starting over in the middle of a molt would shed some sockets twice while others wait.
pub fn Animal.can_start_molt(self) -> Bool {
  // Between molts, only a save that was edited by hand could lack these.
  has_first_feathers = every turn in 0..@genes.pace {
    @plumage.feathers[@genes.order.sockets[turn]] is not none
  }

  not @is_nestling() and not @is_molting() and has_first_feathers
}

// Whether the first week's worth in its order have fallen from sockets that held them, and nothing
// else about it has changed.
pub spec fn Animal.has_started_molt_from(self, before: Animal) -> Bool {
  first_to_fall = before.genes.order.sockets[..before.genes.pace]
  identical(self, Animal { ..before, plumage: @plumage })
    and @plumage.turn == before.genes.pace
    and every socket, held in before.plumage.feathers {
      if first_to_fall.has(socket) {
        held is not none and @plumage.feathers[socket] is none
      } else {
        @plumage.feathers[socket] == held
      }
    }
}

// The first feathers fall now, and `live_week` sheds the rest.
pub fn Animal.start_molt(edit self) {
  require @can_start_molt()
  claim @has_started_molt_from(old self)

  @shed_due_feathers()
}

// The animal two years on, by which time it has been through a whole molt on its planned meal.
pub fn Animal.grown_up(self, from_week: Size) -> Animal {
  var future = self
  for week in from_week..from_week + 2 * weeks_in_year { future.live_week(week, @plan, :grounded) }
  future
}

pub data Outlook { week: Size, wind: Wind?, glide: Glide, is_grounded: Bool, is_growing: Bool }

// This week and the rest of a year, if the animal always gets its planned meal and no perch moves.
pub fn Animal.year_ahead(self, from_week: Size, perches: Perches, air: Air) -> List<Outlook> {
  claim result.size == 24
  claim every ahead, outlook in result {
    outlook.week == from_week + ahead
      and outlook.wind
        == (if air is :winds(seed) { weather.wind_in(seed, outlook.week) } else { none })
  }

  var future = copy self, weeks = List<Outlook>()
  for week in from_week..from_week + weeks_in_year {
    wind = air.wind_in(week)
    journey = future.journey(perches, wind)
    travel = Travel.of(journey)
    glide = journey?.wings.glide() else 0
    weeks.push(Outlook {
      week,
      wind,
      glide,
      is_grounded: travel == :grounded,
      is_growing: future.plumage.growing_count() > 0,
    })

    future.live_week(week, @plan, travel)
  }

  weeks
}
