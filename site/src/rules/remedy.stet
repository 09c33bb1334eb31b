// What to do about the first gap of the round in which anyone touches the ground.
import ./forest { Perch, Tree, lowest_perch }
import ./game { Game }
import ./journey { Leg, Stop, centimeters }

// These are tried in order. Each perch is at the height that it should have.
pub type Step = move_far_perch(Perch) | hang_perch | move_near_perch(Perch) | try_other_trees

type End = far | near

// The gap's two ends, and the step to take.
pub data Remedy { from: Stop, to: Stop, step: Step }

// A tree or a perch is in meters, and a stop is in centimeters. The claims convert for themselves.
spec fn is_beyond(stop: Stop, tree: Tree) -> Bool { stop.x > tree.x * 100 }

spec fn height_between(stop: Stop, perch: Perch) -> Int { (perch.height * 100 - stop.height).abs() }

// Whether every flier gets across the gap that ends at this tree, whatever happens in the others.
spec fn all_cross_gap(game: Game, far_end: Tree) -> Bool {
  every member in game.flock {
    if member.journey(game.perches, game.wind()) is some(trip) {
      every leg in trip.legs { leg.to.tree != far_end or leg.clears_ferns() }
    }
  }
}

// Whether every flier gets across the gap that starts at this tree, and all the earlier ones.
spec fn all_cross_gap_and_earlier(game: Game, near_end: Tree) -> Bool {
  every member in game.flock {
    if member.journey(game.perches, game.wind()) is some(trip) {
      every leg in trip.legs { is_beyond(leg.from, near_end) or leg.clears_ferns() }
    }
  }
}

// Whether some flier goes from one of these stops to the other, and touches the ground on the way.
spec fn grounds_anyone(game: Game, from: Stop, to: Stop) -> Bool {
  any member in game.flock {
    member.journey(game.perches, game.wind()) is some(trip)
      and any leg in trip.legs { leg.from == from and leg.to == to and not leg.clears_ferns() }
  }
}

pub fn for_week(game: Game) -> Remedy? {
  // There's a remedy exactly when somebody touches the ground, and it's for the first such gap.
  claim every member in game.flock {
    if member.journey(game.perches, game.wind()) is some(trip) {
      every leg in trip.legs {
        leg.clears_ferns() or (result is some(remedy) and remedy.from.x <= leg.from.x)
      }
    }
  }

  claim if result is some(remedy) { grounds_anyone(game, remedy.from, remedy.to) }

  // Moving the far perch as it says gets every flier across that gap.
  claim if result is some(remedy) and remedy.step is :move_far_perch(perch) {
    remedy.to.tree == perch.tree and all_cross_gap(after_placing(game, perch), perch.tree)
  }

  // If any height would do that, it names one, and none that's nearer would do.
  claim if result is some(remedy) and remedy.to.tree is some(tree) {
    every other: Perch {
      if other.tree == tree and all_cross_gap(after_placing(game, other), tree) {
        remedy.step is :move_far_perch(perch)
          and height_between(remedy.to, perch) <= height_between(remedy.to, other)
      }
    }
  }

  // Moving the near perch gets them across it and all the earlier ones, and no nearer height would.
  claim if result is some(remedy) and remedy.step is :move_near_perch(perch) {
    remedy.from.tree == perch.tree
      and all_cross_gap_and_earlier(after_placing(game, perch), perch.tree)
  }

  claim if result is some(remedy) and remedy.step is :move_near_perch(perch) {
    every other: Perch {
      if other.tree == perch.tree
          and all_cross_gap_and_earlier(after_placing(game, other), other.tree) {
        height_between(remedy.from, perch) <= height_between(remedy.from, other)
      }
    }
  }

  // A gap is called too wide only if no height of the perch at either end would get them across.
  claim if result is some(remedy) and remedy.step is :try_other_trees {
    every other: Perch {
      not (other.tree == remedy.to.tree and all_cross_gap(after_placing(game, other), other.tree))
        and not (other.tree == remedy.from.tree
          and all_cross_gap_and_earlier(after_placing(game, other), other.tree))
    }
  }

  Leg { from, to, .. } = try grounded_legs(game).min_by(leg => leg.from.x)
  step: Step = if nearest_that_mends(game, to, :far) is some(perch) {
    :move_far_perch(perch)
  } else if game.perches.spare() > 0 and Tree.all.any(tree => from.x < centimeters(tree.x) < to.x) {
    :hang_perch
  } else if nearest_that_mends(game, from, :near) is some(perch) {
    :move_near_perch(perch)
  } else {
    :try_other_trees
  }

  Remedy { from, to, step }
}

// A chick in the nest has no journey, and so no legs.
fn grounded_legs(game: Game) -> List<Leg> {
  claim every member in game.flock {
    if member.journey(game.perches, game.wind()) is some(trip) {
      every leg in trip.legs { leg.clears_ferns() or result.has(leg) }
    }
  }

  claim every leg in result { grounds_anyone(game, leg.from, leg.to) }

  var found = List<Leg>()
  for member in game.flock {
    trip = member.journey(game.perches, game.wind()) else continue
    found.extend(trip.legs.filter(leg => leg.touches_ground()))
  }

  found
}

fn after_placing(game: Game, perch: Perch) -> Game {
  var perches = game.perches
  perches.place(perch)
  Game { ..game, perches }
}

// Whether this perch mends the gap that has it at this end. A near perch is the far one of the gap
// before, so it has to leave the earlier gaps clear too.
fn mends(game: Game, perch: Perch, end: End) -> Bool {
  claim end != :far or result == all_cross_gap(after_placing(game, perch), perch.tree)
  claim end != :near or result == all_cross_gap_and_earlier(after_placing(game, perch), perch.tree)

  grounded = grounded_legs(after_placing(game, perch))
  match end {
    :far => grounded.all(leg => leg.to.tree != perch.tree)
    :near => grounded.all(leg => leg.from.x > centimeters(perch.tree.x))
  }
}

// It's none for the roost, which can't be moved.
fn nearest_that_mends(game: Game, stop: Stop, end: End) -> Perch? {
  claim if result is some(perch) { stop.tree == perch.tree and mends(game, perch, end) }
  claim every other: Perch {
    if stop.tree == other.tree and mends(game, other, end) {
      result is some(perch) and height_between(stop, perch) <= height_between(stop, other)
    }
  }

  tree = try stop.tree
  choices =
    List.filled_by(tree.top - lowest_perch + 1, up => Perch { tree, height: lowest_perch + up })
  prove every other: Perch {
    other.tree != tree or choices[other.height - lowest_perch] == other
  }

  choices.filter(perch => mends(game, perch, end)).min_by(perch => stop.rise_to(perch).abs())
}
