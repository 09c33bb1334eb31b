import ./forest { Perch, Perches }
import ./molt_order
import ./plumage { Plumage }
import ./wings { Wings }

const table_of_three: List<Appetite> = [
  Appetite { need: 4, plan: :enough },
  Appetite { need: 5, plan: :lean },
  Appetite { need: 6, plan: :feast },
]

test "with plenty, everyone eats as planned" {
  expect share(table_of_three, 99) == [4, 2, 8]
  expect share(table_of_three, 14) == [4, 2, 8]
}

test "a shortage cuts feasts first, and then the meals of the oldest" {
  expect share(table_of_three, 12) == [4, 2, 6]
  expect share(table_of_three, 10) == [2, 2, 6]
  expect share(table_of_three, 4) == [0, 1, 3]
  expect share(table_of_three, 0) == [0, 0, 0]
  expect share([], 5).is_empty()
}

test "a portion that's short of the need is a hungry week" {
  appetite = Appetite { need: 4, plan: :feast }
  expect [3, 4, 5, 6].map(portion => appetite.meal_from(portion))
    == [:lean, :enough, :enough, :feast]
}

// With no feathers, an animal walks the 92 m, which counts for 46, and climbs 10 m to the roost.
test "an animal needs 2, and one more for each 12 m of climbing that it begins" {
  bare = Wings(Plumage(molt_order.in_pairs, none), 100)
  needs = [16, 17].map(height => need_for(Journey(bare, :sure, Perches([
    Perch { tree: :larch, height },
  ]))))
  expect needs == [2 + 6, 2 + 7] and need_for(none) == 2
}
