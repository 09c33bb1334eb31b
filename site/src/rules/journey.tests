import ../samples { all_at, east_breeze, east_gale, perches_at, west_breeze, west_gale }
import ./feather { Feather }
import ./molt_order
import ./plumage { Plumage }

// The gap is 30 m, and there's 15 m of height to spend, so it takes a glide of 2 to 1.
fn across(glide: Glide, nerve: Nerve, height: Int = 500) -> Leg {
  from = Stop { tree: none, x: 0, height: 1000, top: height + 1500 }
  plan_leg(from, Stop { tree: none, x: 3000, height, top: 2000 }, glide, nerve, none)
}

test "an animal climbs only as high as it thinks that it needs to" {
  expect across(300, :sure).crossing == :glide(1500, 500)
  expect across(300, :wary).crossing == :glide(1612, 500)
  expect across(900, :sure).crossing == :glide(1000, 500)
}

test "it glides if the treetop is just high enough, and otherwise climbs" {
  expect across(200, :sure).crossing == :glide(2000, 500)
  expect across(199, :sure).crossing == :climb
  expect across(200, :wary).crossing == :climb
  expect across(0, :bold).crossing == :climb
}

test "a bold animal falls short, and crashes if the perch is low" {
  expect across(200, :bold).crossing == :glide(1805, 305)
  expect across(200, :bold).outcome() == :crashed
  expect across(200, :bold, height: 800).outcome() == :fell_short
}

test "effort counts the climbs at both ends" {
  expect across(300, :sure).effort() == 500
  expect across(200, :bold, height: 800).effort() == 1105 + 195
  expect across(200, :bold).effort() == 805 + 500
  expect across(100, :sure).effort() == 1500 + 500
}

test "a journey goes from the roost by every perch and back" {
  wings = Wings(Plumage(molt_order.in_pairs, Feather.grown_on(:feast)), 100)
  perches = perches_at([(:larch, 8), (:ginkgo, 12)])
  journey = Journey(wings, :sure, perches, none)
  expect journey.legs.map(leg => (leg.from.x, leg.to.x)) == [(0, 2300), (2300, 6900), (6900, 9200)]
  expect journey.is_airborne()
  expect not Journey(wings, :sure, Perches([]), none).is_airborne()
}

test "a glide that just brushes the ferns hasn't crashed" {
  leg = across(200, :bold)
  expect Leg { ..leg, crossing: :glide(1805, 400) }.outcome() == :fell_short
  expect Leg { ..leg, crossing: :glide(1805, 399) }.outcome() == :crashed
}

fn gap_lengths(trees: [Tree], wind: Wind?) -> List<Int> {
  route = stops(perches_at(all_at(10, trees)))
  List.filled_by(route.size - 1, gap => glide_length(route[gap], route[gap + 1], wind))
}

test "a gap counts for more against the wind, and for less with it" {
  expect gap_lengths([:ginkgo, :redwood], none) == [2300, 2300, 4600]
  expect gap_lengths([:ginkgo, :redwood], east_breeze) == [2875, 2875, 3450]
  expect gap_lengths([:ginkgo, :redwood], west_breeze) == [1725, 1725, 5750]
  expect gap_lengths([:ginkgo, :redwood], east_gale) == [3450, 3450, 2300]
  expect gap_lengths([:ginkgo, :redwood], west_gale) == [1150, 1150, 6900]
}

test "a gap that passes the redwood counts each part by its own half" {
  expect gap_lengths([:ginkgo, :cypress, :nutmeg], east_breeze) == [2875, 3775, 1650, 900]
  expect gap_lengths([:ginkgo, :cypress, :nutmeg], west_gale) == [1150, 2950, 3300, 1800]
  expect gap_lengths([], east_gale) == [9200]
}

test "crossing the ground costs the same in any wind" (wind: Wind?) {
  bare = Wings(Plumage(molt_order.in_pairs, none), 100)
  journey = Journey(bare, :sure, perches_at([(:ginkgo, 12)]), wind)
  expect journey.legs.map(leg => leg.effort()) == [1150 + 1200, 3450 + 1000]
}
