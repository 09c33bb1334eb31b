// How the week's food is shared out.
import ./feather { Meal }
import ./journey { Journey }

const resting_need = 2
const meters_per_morsel = 12
const feast_extra = 2

pub data Appetite { need: Size, plan: Meal } where need > 0

// Gliding is free, but the climbing that it takes has to be paid for in food.
pub fn need_for(journey: Journey?) -> Int {
  resting_need + (journey?.effort_in_meters() else 0).ceil_div(meters_per_morsel)
}

pub fn Appetite.cost(self, meal: Meal) -> Int {
  match meal {
    :lean => @need / 2
    :enough => @need
    :feast => @need + feast_extra
  }
}

pub fn Appetite.wanted(self) -> Int {
  claim result == match @plan {
    :lean => @need / 2
    :enough => @need
    :feast => @need + 2
  }

  @cost(@plan)
}

// What a portion amounts to for this animal.
pub fn Appetite.meal_from(self, portion: Int) -> Meal {
  if portion >= @cost(:feast) { :feast } else if portion >= @need { :enough } else { :lean }
}

// All the food that goes to animals that are left hungry by it.
pub spec fn given_to_hungry(appetites: [Appetite], portions: [Int]) -> Int {
  range_list(0, appetites.size)
    .sum(i => if portions[i] < appetites[i].need { portions[i] } else { 0 })
}

// Serves three rounds: whole meals, then what's left to those that are still hungry, then feasts.
// Part of a meal does no more for a feather than none, so it never comes before a whole one.
pub fn share(appetites: [Appetite], food: Size) -> List<Int> {
  claim result.size == appetites.size and result.sum() <= food
  claim every i, appetite in appetites { 0 <= result[i] <= appetite.wanted() }

  // Nobody gets less than was planned while there's food left.
  claim every i, appetite in appetites { result[i] == appetite.wanted() or result.sum() == food }

  // Nobody has more than it needs while another, which was meant to have enough, goes hungry.
  claim every i, hungry in appetites {
    every j, other in appetites {
      result[i] >= min(hungry.need, hungry.wanted()) or result[j] <= other.need
    }
  }

  // Nobody that was meant to have enough goes hungry if the hungry were given enough to feed it.
  claim every i, appetite in appetites {
    appetite.plan == :lean
      or result[i] >= appetite.need
      or given_to_hungry(appetites, result) < appetite.need
  }

  first = serve_whole_meals(appetites, food)
  second = serve(:enough, appetites, food, first)
  serve(:feast, appetites, food, second)
}

// The youngest is last in the list, and goes first. One that needs more than is left is passed
// over.
fn serve_whole_meals(appetites: [Appetite], food: Size) -> List<Int> {
  claim result.size == appetites.size and 0 <= result.sum() <= food
  claim every i, appetite in appetites {
    if appetite.plan == :lean {
      result[i] == 0
    } else {
      result[i] == appetite.need or (result[i] == 0 and food - result.sum() < appetite.need)
    }
  }

  var portions = List.filled(appetites.size, 0)
  for at, appetite in reverse appetites {
    if appetite.plan != :lean and appetite.need <= food - portions.sum() {
      portions[at] = appetite.need
    }
  }

  portions
}

fn Appetite.due_by(self, course: Meal) -> Int { min(@cost(course), @wanted()) }

// Tops up each portion, in the same order, for as long as the food lasts.
fn serve(course: Meal, appetites: [Appetite], food: Size, served: [Int]) -> List<Int> {
  proved require served.size == appetites.size and served.sum() <= food
  proved require every i, appetite in appetites { served[i] <= appetite.due_by(course) }
  claim result.size == served.size and served.sum() <= result.sum() <= food
  claim every i, appetite in appetites { served[i] <= result[i] <= appetite.due_by(course) }
  claim every i, appetite in appetites {
    result[i] == appetite.due_by(course) or result.sum() == food
  }

  claim if served.sum() == food { result == served }

  var portions: List<Int> = served
  for at, appetite in reverse appetites {
    portions[at] += min(appetite.due_by(course) - portions[at], food - portions.sum())
  }

  portions
}
