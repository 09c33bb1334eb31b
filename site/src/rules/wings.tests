import ../samples { shuffled_order }
import ./feather { Meal }
import ./molt_order { MoltOrder }

fn after_shedding(order: MoltOrder, count: Int) -> Wings {
  var plumage = Plumage(order, Feather.grown_on(:feast))
  for _ in 0..count { plumage.shed_next() }
  Wings(plumage, 100)
}

test "whole, well-fed wings are level, and glide 4.4 to 1" {
  wings = after_shedding(molt_order.tips_first, 0)
  expect (wings.lift(), wings.roll(), wings.pitch(), wings.glide()) == (100, 0, 0, 440)
}

// One arm's mounts add up to 65,648 square millimeters, and one leg's to 29,960.
test "losing the left arm takes a third of the lift, and rolls the animal" {
  wings = after_shedding(molt_order.wing_by_wing, 7)
  expect wings.lift() == 65
  expect wings.roll() > 50
  expect wings.pitch() == 52 - 68
}

test "matching gaps cost lift, but don't roll" {
  wings = after_shedding(molt_order.in_pairs, 2)
  expect (wings.lift(), wings.roll(), wings.pitch(), wings.balance()) == (87, 0, -4, 96)
  expect wings.glide() == 367
}

test "lift follows the length and the width of the feathers" {
  expect Wings(Plumage(molt_order.in_pairs, Feather.grown_on(:feast)), 120).lift() is 119..=120
  expect Wings(Plumage(molt_order.in_pairs, Feather.grown_on(:enough)), 100).lift() == 85
  expect Wings(Plumage(molt_order.in_pairs, Feather.grown_on(:lean)), 100).lift() == 43
}

test "an animal with no feathers can't glide" {
  expect after_shedding(molt_order.in_pairs, socket_count).glide() == 0
}

// Any plumage that molting and meals can give. Each step is a shed feather, or a week's growth.
type Step = shed | grow(Meal)

fn plumage_after(order: MoltOrder, steps: [Step]) -> Plumage {
  var plumage = Plumage(order, Feather.grown_on(:enough))
  for step in steps {
    match step {
      :shed => plumage.shed_next()
      :grow(meal) => plumage.grow(meal)
    }
  }

  plumage
}

// A plain model of flight, which shares no code or table with the game. Each mount is a distance
// from the spine, a spread, a length and a width.
const arm_mounts: List<(Int, Int, Int, Int)> = [
  (56, 4, 150, 42), (92, 10, 160, 44), (126, 20, 178, 46), (156, 35, 200, 48), (184, 54, 222, 50),
  (208, 75, 238, 50), (228, 92, 240, 48),
]

const leg_mounts: List<(Int, Int, Int, Int)> = [
  (50, 8, 116, 36), (78, 20, 134, 38), (104, 37, 154, 40), (128, 58, 170, 42), (150, 80, 176, 42),
]

data PlainWing { area: Int = 0, leverage: Int = 0 }

fn plain_wing(mounts: [(Int, Int, Int, Int)], feathers: [Feather?], reach: Int) -> PlainWing {
  var wing = PlainWing {}
  for place, (x, spread, usual_length, usual_width) in mounts {
    bands = feathers[place]?.bands else continue
    growth = bands.sum(meal => [22, 30, 35][Int(meal)])
    unfurled = (if bands.has(:lean) { [42, 56, 70] } else { [60, 80, 100] })[bands.size - 1]
    length = usual_length * growth * reach / 10_000
    area = length * (usual_width * unfurled / 100)
    wing.area += area
    wing.leverage += area * (x + length * spread / 200)
  }

  wing
}

// The lift, roll, pitch, balance and glide. Usual wings have 200,276 square millimeters, and 68% of
// that is on the arms.
fn plain_figures(feathers: [Feather?], reach: Int) -> List<Int> {
  left_arm = plain_wing(arm_mounts, feathers[0..7], reach)
  right_arm = plain_wing(arm_mounts, feathers[7..14], reach)
  left_leg = plain_wing(leg_mounts, feathers[14..19], reach)
  right_leg = plain_wing(leg_mounts, feathers[19..24], reach)
  (arms, legs) = (left_arm.area + right_arm.area, left_leg.area + right_leg.area)
  (left, right) = (left_arm.leverage + left_leg.leverage, right_arm.leverage + right_leg.leverage)

  lift = 100 * (arms + legs) / 200_276
  roll = 100 * (right - left) / max(1, right + left)
  pitch = 100 * arms / max(1, arms + legs) - 68
  balance = max(0, 100 - roll.abs() / 2 - pitch.abs())
  [lift, roll, pitch, balance, 440 * lift * balance / 10_000]
}

fn figures(wings: Wings) -> List<Int> {
  [wings.lift(), wings.roll(), wings.pitch(), wings.balance(), wings.glide()]
}

test "any plumage flies as the plain model says" (seed: u32, steps: List<Step>, reach: Reach) {
  plumage = plumage_after(shuffled_order(seed), steps)
  expect figures(Wings(plumage, reach)) == plain_figures(plumage.feathers, reach)
}

test "with the feathers of just one leg, there's no balance left" {
  expect figures(after_shedding(molt_order.wing_by_wing, 19)) == [15, 100, -68, 0, 0]
}

test "the longest wings that can be bred glide 5.72 to 1" {
  expect Wings(Plumage(molt_order.in_pairs, Feather.grown_on(:feast)), 130).glide() == 572
}
