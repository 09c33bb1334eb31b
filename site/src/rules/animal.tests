import ../samples { easy_round, perches_at, shuffled_order }
import ./calendar { WeekOfYear }
import ./genes { Pace }
import ./journey { Nerve }

fn gaps(animal: Animal) -> List<Int> {
  var found = List<Int>()
  for socket, held in animal.plumage.feathers {
    if held is none { found.push(socket) }
  }

  found
}

test "a molt starts in the inherited week, at the inherited pace, and comes back each year" {
  var animal = Animal.founder(1, "Soot", genes.long_winged), seen = List<List<Int>>()
  for week in 0..48 {
    seen.push(gaps(animal))
    animal.live_week(week, :enough, :aloft(none))
  }

  expect seen[1].is_empty() and seen[2] == [0, 1, 2] and seen[4] == [6, 14, 15]
  expect seen[9] == [21, 22, 23] and seen[10..26].all(week => week.is_empty())
  expect seen[..24] == seen[24..]
}

test "a slow molter always has one gap" {
  var animal = Animal.founder(1, "Fern", genes.slow_molter)
  for week in 0..60 {
    animal.live_week(week, :enough, :aloft(none))
    expect gaps(animal) == [animal.genes.order.sockets[week % 24]]
  }
}

// From the top of the ginkgo, these perches take a glide of 23 m in a drop of 9.
test "the year ahead dips during the molt" {
  perches = easy_round(12).perches
  year = Animal.founder(1, "Soot", genes.long_winged).year_ahead(0, perches, :calm)
  expect year.filter(week => week.is_growing).map(week => week.week)
    == [2, 3, 4, 5, 6, 7, 8, 9, 10, 11]
  expect year[3].is_grounded and not year[0].is_grounded
  expect year[23].glide == year[0].glide
}

test "a chick that has just missed its molting week shows a whole molt once it's grown up" {
  parent = Animal.founder(1, "Soot", genes.long_winged)
  chick = Animal.hatchling(2, "Pip", parent.genes, parent, parent)
  expect chick.year_ahead(1, Perches([]), :calm).count(week => week.is_growing) == 3
  expect chick.grown_up(1).year_ahead(1, Perches([]), :calm).count(week => week.is_growing) == 10
}

// With one perch in the redwood, the way home takes 46 m in a drop of 13, which is 3.54 to 1. These
// wings glide 3.65 to 1, and a wary animal takes that for 3.28.
test "of three animals with the same wings, only the wary one refuses a narrow glide" {
  perches = perches_at([(:redwood, 7)])
  ways_home = Nerve.all.map(nerve => {
    animal = Animal.founder(1, "Plum", Genes { ..genes.even_molter, nerve })
    animal.journey(perches, none)?.legs[1].outcome()
  })

  expect ways_home == [:climbed, :glided, :fell_short]
}

test "any animal sheds each feather once a year, in its own order, whatever it eats" (
  meals: [Meal; 5],
  hatched: u8,
  molt_week: WeekOfYear,
  pace: Pace,
  seed: u32,
) {
  order = shuffled_order(seed)
  parent = Animal.founder(1, "Soot", genes.long_winged)
  inherited = Genes { ..parent.genes, order, pace, molt_week }
  var chick = Animal.hatchling(2, "Pip", inherited, parent, parent), shed = List<List<Int>>()
  for age in 0..80 {
    week = Int(hatched) + age
    has_begun = not shed.is_empty() or (age >= 3 and week % 24 == molt_week)
    if has_begun { shed.push(gaps(chick)) } else { expect age == 0 or gaps(chick).is_empty() }
    chick.live_week(week, meals[age % 5], :aloft(none))
  }

  expect shed.size > 48
  for weeks, fallen in shed {
    first = weeks % 24 * pace
    expect fallen
      == order.sockets[min(first, 24)..min(first + pace, 24)].map(socket => Int(socket)).sorted()
  }
}
