import ./feather { Feather }
import ./forest { Perch }
import ./molt_order
import ./plumage { Plumage }

// The gap is 30 m, and there's 15 m of height to spend, so it takes a glide of 2 to 1.
fn across(glide: Glide, nerve: Nerve, height: Int = 500) -> Leg {
  from = Stop { tree: none, x: 0, height: 1000, top: height + 1500 }
  plan_leg(from, Stop { tree: none, x: 3000, height, top: 2000 }, glide, nerve)
}

test "an animal climbs only as high as it thinks that it needs to" {
  expect across(300, :sure).crossing == :glide(1500, 500)
  expect across(300, :wary).crossing == :glide(1612, 500)
  expect across(900, :sure).crossing == :glide(1000, 500)
}

test "it glides if the treetop is just high enough, and otherwise climbs" {
  expect across(200, :sure).crossing == :glide(2000, 500)
  expect across(199, :sure).crossing == :climb
  expect across(200, :wary).crossing == :climb
  expect across(0, :bold).crossing == :climb
}

test "a bold animal falls short, and crashes if the perch is low" {
  expect across(200, :bold).crossing == :glide(1805, 305)
  expect across(200, :bold).outcome() == :crashed
  expect across(200, :bold, height: 800).outcome() == :fell_short
}

test "effort counts the climbs at both ends" {
  expect across(300, :sure).effort() == 500
  expect across(200, :bold, height: 800).effort() == 1105 + 195
  expect across(200, :bold).effort() == 805 + 500
  expect across(100, :sure).effort() == 1500 + 500
}

test "a journey goes from the roost by every perch and back" {
  wings = Wings(Plumage(molt_order.in_pairs, Feather.grown_on(:feast)), 100)
  perches = Perches([Perch { tree: :larch, height: 8 }, Perch { tree: :ginkgo, height: 12 }])
  journey = Journey(wings, :sure, perches)
  expect journey.legs.map(leg => (leg.from.x, leg.to.x)) == [(0, 2300), (2300, 6900), (6900, 9200)]
  expect journey.is_airborne()
  expect not Journey(wings, :sure, Perches([])).is_airborne()
}

test "a glide that just brushes the ferns hasn't crashed" {
  leg = across(200, :bold)
  expect Leg { ..leg, crossing: :glide(1805, 400) }.outcome() == :fell_short
  expect Leg { ..leg, crossing: :glide(1805, 399) }.outcome() == :crashed
}
