import ./molt_order { MoltOrder }

fn after_shedding(order: MoltOrder, count: Int) -> Wings {
  var plumage = Plumage(order, Feather.grown_on(:feast))
  for _ in 0..count { plumage.shed_next() }
  Wings(plumage, 100)
}

test "whole, well-fed wings are level, and glide 4.4 to 1" {
  wings = after_shedding(molt_order.tips_first, 0)
  expect (wings.lift(), wings.roll(), wings.pitch(), wings.glide()) == (100, 0, 0, 440)
}

// One arm's mounts add up to 65,648 square millimeters, and one leg's to 29,960.
test "losing the left arm takes a third of the lift, and rolls the animal" {
  wings = after_shedding(molt_order.wing_by_wing, 7)
  expect wings.lift() == 65
  expect wings.roll() > 50
  expect wings.pitch() == 52 - 68
}

test "matching gaps cost lift, but don't roll" {
  wings = after_shedding(molt_order.in_pairs, 2)
  expect (wings.lift(), wings.roll(), wings.pitch(), wings.balance()) == (87, 0, -4, 96)
  expect wings.glide() == 367
}

test "lift follows the length and the width of the feathers" {
  expect Wings(Plumage(molt_order.in_pairs, Feather.grown_on(:feast)), 120).lift() is 119..=120
  expect Wings(Plumage(molt_order.in_pairs, Feather.grown_on(:enough)), 100).lift() == 85
  expect Wings(Plumage(molt_order.in_pairs, Feather.grown_on(:lean)), 100).lift() == 43
}

test "an animal with no feathers can't glide" {
  expect after_shedding(molt_order.in_pairs, socket_count).glide() == 0
}
