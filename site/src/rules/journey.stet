// How an animal gets from the roost to each perch, and home again. Lengths are in centimeters.
import json { Json }
import ./forest { Perch, Perches, Tree }
import ./weather { Wind }
import ./wings { Glide, Wings }

// The forest's trees and perches are in meters.
pub fn centimeters(meters: Int) -> Int { meters * 100 }

const fern_height = centimeters(forest.fern_height)
const turn_for_home = centimeters(Tree.redwood.x)

// `belief` is how far an animal thinks that it glides, as a percentage of the truth.
pub table Nerve | label: Str | belief: Int {
  wary          | "Wary"     | 90
  sure          | "Sure"     | 100
  bold          | "Bold"     | 115
}

pub Nerve is Json

pub fn estimate(glide: Glide, nerve: Nerve) -> Size {
  // A wary animal underrates its glide by a tenth, and a bold one overrates it by 15%.
  claim result == match nerve {
    :wary => glide * 9 / 10
    :sure => glide
    :bold => glide + glide * 15 / 100
  }

  glide * nerve.belief / 100
}

// A perch, or the roost if `tree` is none.
pub data Stop { tree: Tree?, x: Int, height: Int, top: Int } where fern_height <= height <= top

// How far above this stop a perch is. It's negative for one that's below.
pub fn Stop.rise_to(self, perch: Perch) -> Int { centimeters(perch.height) - @height }

// A glide leaves one trunk at the height `launch`, and its line meets the next at `arrival`. To
// climb is to go down one trunk, across the ground and up the other.
pub type Crossing = glide(launch: Int, arrival: Int) | climb

pub data Leg { from: Stop, to: Stop, crossing: Crossing }

// A glide that arrives below the perch has fallen short, and one below the ferns has crashed.
pub type Outcome = glided | fell_short | crashed | climbed

pub fn Leg.outcome(self) -> Outcome {
  match @crossing {
    :climb => :climbed
    :glide(_, arrival) if arrival < fern_height => :crashed
    :glide(_, arrival) if arrival < @to.height => :fell_short
    :glide(_, _) => :glided
  }
}

// The ferns are 4 m tall.
pub spec fn Leg.clears_ferns(self) -> Bool { @crossing is :glide(_, arrival) and arrival >= 400 }

pub fn Leg.touches_ground(self) -> Bool {
  claim result == not @clears_ferns()

  @outcome() is :crashed | :climbed
}

// What a gap counts as to a glider. The way out is the first 46 m, and the way home is the rest.
spec fn counted_length(from: Stop, to: Stop, wind: Wind?) -> Int {
  blowing = wind else return to.x - from.x
  out = max(0, min(to.x, 4600) - from.x)
  home = max(0, to.x - max(from.x, 4600))
  quarters = match (blowing.from, blowing.strength) {
    (:east, :breeze) => 5 * out + 3 * home
    (:east, :gale) => 6 * out + 2 * home
    (:west, :breeze) => 3 * out + 5 * home
    (:west, :gale) => 2 * out + 6 * home
  }

  (quarters + 3) / 4
}

// Every tree stands on a whole meter, so nothing is really rounded here.
fn glide_length(from: Stop, to: Stop, wind: Wind?) -> Int {
  require from.x < to.x
  claim result == counted_length(from, to, wind) and result > 0

  // In calm air a gap is its true length. No wind makes it more than half longer or shorter.
  claim wind is not none or result == to.x - from.x
  claim to.x - from.x <= 2 * result <= 3 * (to.x - from.x) + 1

  blowing = wind else return to.x - from.x
  out = min(to.x, turn_for_home) - min(from.x, turn_for_home)
  home = to.x - from.x - out
  (out * blowing.meter_in(:way_out) + home * blowing.meter_in(:way_home)).ceil_div(100)
}

// Whether a glide of this ratio, from this height, gets all the way to the next stop.
spec fn carries(ratio: Int, launch: Int, from: Stop, to: Stop, wind: Wind?) -> Bool {
  (launch - to.height) * ratio >= counted_length(from, to, wind) * 100
}

// A glide starts from a place on the animal's own tree, and one that it believes is high enough. It
// climbs exactly when it believes that even the treetop is too low.
pub spec fn Leg.follows_estimate(self, believed: Int, wind: Wind?) -> Bool {
  match @crossing {
    :glide(launch, _) =>
      @from.height <= launch <= @from.top and carries(believed, launch, @from, @to, wind)
    :climb => not carries(believed, @from.top, @from, @to, wind)
  }
}

fn plan_leg(from: Stop, to: Stop, glide: Glide, nerve: Nerve, wind: Wind?) -> Leg {
  require from.x < to.x
  claim result.from == from and result.to == to

  // An animal attempts only a glide that it estimates it can finish, and otherwise climbs.
  claim result.follows_estimate(estimate(glide, nerve), wind)

  // It goes no higher up its tree than it thinks that it has to.
  claim if result.crossing is :glide(launch, _) {
    launch == from.height or not carries(estimate(glide, nerve), launch - 1, from, to, wind)
  }

  // Its real wings, and not its estimate, decide whether it gets there.
  claim if result.crossing is :glide(launch, _) {
    (result.outcome() == :glided) == carries(glide, launch, from, to, wind)
  }

  // It lands on the perch, or else as high up the trunk as its real wings carry it.
  claim if result.crossing is :glide(launch, arrival) {
    arrival == to.height
      or (arrival < to.height
        and (launch - arrival - 1) * glide
          < counted_length(from, to, wind) * 100
          <= (launch - arrival) * glide)
  }

  // Only a bold animal ever comes to grief.
  claim nerve == :bold or result.outcome() is :glided | :climbed

  believed = estimate(glide, nerve)
  if believed == 0 { return Leg { from, to, crossing: :climb } }
  distance = glide_length(from, to, wind)
  launch = max(from.height, to.height + height_lost(distance, believed))
  if launch > from.top { return Leg { from, to, crossing: :climb } }

  // An animal with height to spare dives more steeply, so it never overshoots.
  arrival = min(to.height, launch - height_lost(distance, glide))
  Leg { from, to, crossing: :glide(launch, arrival) }
}

fn height_lost(distance: Int, ratio: Int) -> Int { (distance * 100).ceil_div(ratio) }

fn roost_at(meters: Int) -> Stop {
  Stop {
    tree: none,
    x: centimeters(meters),
    height: centimeters(forest.roost_height),
    top: centimeters(forest.roost_top),
  }
}

fn stop_at(perch: Perch) -> Stop {
  Stop {
    tree: perch.tree,
    x: centimeters(perch.tree.x),
    height: centimeters(perch.height),
    top: centimeters(perch.tree.top),
  }
}

fn stops(perches: Perches) -> List<Stop> {
  claim result.size == perches.all().size + 2
  claim result[0].is_roost(0) and result[result.size - 1].is_roost(9200)
  claim every i, perch in perches.all() { result[i + 1].is_at(perch) }

  var found: List<Stop> = [roost_at(0)]
  for perch in perches.all() { found.push(stop_at(perch)) }
  found.push(roost_at(forest.ring_length))
  found
}

// A week's round of the perches. It keeps the wings that it was flown with, and those are the ones
// that are drawn.
pub type Journey {
  pub readonly wings: Wings,
  pub readonly nerve: Nerve,
  pub readonly wind: Wind?,
  pub readonly legs: List<Leg>,
}
  claim every leg in @legs {
    leg.from.x < leg.to.x and leg == plan_leg(leg.from, leg.to, @wings.glide(), @nerve, @wind)
  }

spec fn Stop.is_at(self, perch: Perch) -> Bool {
  @tree == perch.tree
    and @x == perch.tree.x * 100
    and @height == perch.height * 100
    and @top == perch.tree.top * 100
}

// The roost is 10 m up a tree of 22 m, and it's 92 m round the lake.
spec fn Stop.is_roost(self, x: Int) -> Bool {
  @tree is none and @x == x and @height == 1000 and @top == 2200
}

// It goes from the roost to each perch in turn and home, and each leg starts where the last ended.
pub spec fn Journey.goes_round(self, perches: [Perch]) -> Bool {
  @legs.size == perches.size + 1
    and @legs[0].from.is_roost(0)
    and @legs[perches.size].to.is_roost(9200)
    and every i, perch in perches { @legs[i].to.is_at(perch) and @legs[i + 1].from.is_at(perch) }
}

pub fn Journey.new(wings: Wings, nerve: Nerve, perches: Perches, wind: Wind?) -> Journey {
  claim identical(result.wings, wings) and result.nerve == nerve and result.wind == wind
  claim result.goes_round(perches.all())
  claim every leg in result.legs { leg.follows_estimate(estimate(wings.glide(), nerve), wind) }
  claim nerve == :bold or every leg in result.legs { leg.outcome() is :glided | :climbed }

  route = stops(perches)
  glide = wings.glide()
  var legs = List<Leg>()
  for i in 1..route.size {
    invariant legs.size == i - 1
    invariant every at, leg in legs { leg.from == route[at] and leg.to == route[at + 1] }

    legs.push(plan_leg(route[i - 1], route[i], glide, nerve, wind))
  }

  Journey { wings, nerve, wind, legs }
}

pub fn Journey.is_airborne(self) -> Bool {
  // One climb, or one crash in the ferns, spoils the whole round.
  claim result == every leg in @legs { leg.clears_ferns() }

  not @legs.any(leg => leg.touches_ground())
}

// The height that's climbed. Crossing the ground counts for half its length, in any wind.
fn Leg.effort(self) -> Int {
  match @crossing {
    :climb => (@to.x - @from.x) / 2 + @to.height
    :glide(launch, _) if @touches_ground() => launch - @from.height + @to.height
    :glide(launch, arrival) => launch - @from.height + @to.height - arrival
  }
}

pub fn Journey.effort_in_meters(self) -> Size { @legs.sum(leg => leg.effort()) / 100 }
