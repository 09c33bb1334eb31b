import ../samples { perches_at }
import ./molt_order
import ./plumage { Plumage }
import ./wings { Wings }

const table_of_three: List<Appetite> = [
  Appetite { need: 4, plan: :enough },
  Appetite { need: 5, plan: :lean },
  Appetite { need: 6, plan: :feast },
]

test "with plenty, everyone eats as planned" {
  expect share(table_of_three, 99) == [4, 2, 8]
  expect share(table_of_three, 14) == [4, 2, 8]
}

test "a shortage cuts feasts first, then lean meals, and then the meals that don't fit" {
  expect share(table_of_three, 12) == [4, 2, 6]
  expect share(table_of_three, 10) == [4, 0, 6]
  expect share(table_of_three, 9) == [1, 2, 6]
  expect share(table_of_three, 4) == [4, 0, 0]
  expect share(table_of_three, 3) == [0, 0, 3]
  expect share(table_of_three, 0) == [0, 0, 0]
  expect share([], 5).is_empty()
}

// The three rounds, with the last two served a morsel at a time.
fn plain_share(appetites: [Appetite], food: Int) -> List<Int> {
  var left = food, portions = List.filled(appetites.size, 0), short = List<(Int, Int)>()
  for i, appetite in reverse appetites {
    if appetite.plan == :lean {
      short.push((i, appetite.need / 2))
    } else if left >= appetite.need {
      portions[i] = appetite.need
      left -= appetite.need
    } else {
      short.push((i, appetite.need))
    }
  }

  for i, appetite in reverse appetites {
    if appetite.plan == :feast { short.push((i, appetite.need + 2)) }
  }

  for (i, limit) in short {
    while left > 0 and portions[i] < limit {
      portions[i] += 1
      left -= 1
    }
  }

  portions
}

type Need = Int where 2 <= it <= 12
type Diners = List<(Need, Meal)> where it.size <= 6

test "any amount of food is shared as the plain model shares it" (diners: Diners) {
  appetites = diners.map(((need, plan)) => Appetite { need, plan })
  for food in 0..=6 * 14 {
    expect share(appetites, food) == plain_share(appetites, food)
  }
}

test "a portion that's short of the need is a hungry week" {
  appetite = Appetite { need: 4, plan: :feast }
  expect [3, 4, 5, 6].map(portion => appetite.meal_from(portion))
    == [:lean, :enough, :enough, :feast]
}

// With no feathers, an animal walks the 92 m, which counts for 46, and climbs 10 m to the roost.
test "an animal needs 2, and one more for each 12 m of climbing that it begins" {
  bare = Wings(Plumage(molt_order.in_pairs, none), 100)
  needs =
    [16, 17].map(height => need_for(Journey(bare, :sure, perches_at([(:larch, height)]), none)))
  expect needs == [2 + 6, 2 + 7] and need_for(none) == 2
}
