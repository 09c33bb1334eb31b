// The trees stand in a ring round a lake, so a trip through them starts and ends at the roost.
// Distances and heights here are in meters.
import json { Json }
import ./calendar { Season }

pub const ring_length = 92
pub const roost_height = 10
pub const roost_top = 22
pub const fern_height = 4
pub const lowest_perch = 5
pub const most_perches = 3

// `top` is the highest place to leap from. `richness` is the food that a perch at 8 m gathers in a
// week of each season. The tall trees make the easiest round, so the short ones have the best food.
pub table Tree | label: Str  | x: Int | top: Int | prey: Str   | richness: [Int; 4] {
  yew          | "Yew"       | 12     | 17       | "beetles"   | [9, 5, 4, 2]
  ginkgo       | "Ginkgo"    | 23     | 21       | "lacewings" | [5, 6, 7, 3]
  plum_pine    | "Plum pine" | 35     | 18       | "lizards"   | [6, 11, 5, 3]
  redwood      | "Redwood"   | 46     | 23       | "cicadas"   | [5, 6, 4, 4]
  cypress      | "Cypress"   | 58     | 18       | "fish"      | [7, 4, 6, 9]
  larch        | "Larch"     | 69     | 22       | "moths"     | [6, 5, 5, 3]
  nutmeg       | "Nutmeg"    | 80     | 17       | "shrews"    | [4, 6, 10, 4]
}

pub Tree is Json

pub data Perch { key tree: Tree, height: Int } where lowest_perch <= height <= tree.top
pub Perch is Json

pub fn Perch.nearest(tree: Tree, height: Int) -> Perch {
  Perch { tree, height: height.clamp(lowest_perch, tree.top) }
}

// The higher a perch is, the more it gathers.
pub fn Perch.food(self, season: Season) -> Size { @tree.richness[Int(season)] * @height / 8 }

pub type Perches { placed: List<Perch> = [] }
  claim @placed.size <= most_perches
  // allow(slow-guard): there are at most three perches.
  claim every later in 0..@placed.size {
    every earlier in 0..later { @placed[earlier].tree != @placed[later].tree }
  }

pub Perches is Json

pub fn Perches.new(wanted: [Perch]) -> Perches {
  var perches = Perches {}
  for perch in wanted { perches.place(perch) }
  perches
}

// In the order that they're visited.
pub fn Perches.all(self) -> List<Perch> {
  claim is_permutation(result, @placed)
  claim every i in 1..result.size { result[i - 1].tree.x < result[i].tree.x }

  @placed.sorted_by(perch => perch.tree.x)
}

pub fn Perches.on(self, tree: Tree) -> Perch? { @placed.first_where(perch => perch.tree == tree) }

pub fn Perches.spare(self) -> Int { most_perches - @placed.size }

pub fn Perches.food(self, season: Season) -> Size { @placed.sum(perch => perch.food(season)) }

// Uses the perch that's already on that tree, or else a spare one, or else the nearest.
pub fn Perches.place(edit self, perch: Perch) {
  claim @placed.has(perch)
  claim every other in @placed { other == perch or (old @placed).has(other) }

  // No other tree loses its perch while there's one to spare.
  claim every other in old @placed {
    @placed.has(other) or other.tree == perch.tree or old @placed.size == most_perches
  }

  // A perch that does move is the nearest one.
  claim every moved in old @placed {
    @placed.has(moved) or every other in old @placed {
      (moved.tree.x - perch.tree.x).abs() <= (other.tree.x - perch.tree.x).abs()
    }
  }

  if @placed.find_where(other => other.tree == perch.tree) is some(at) {
    @placed[at] = perch
  } else if @spare() > 0 {
    @placed.push(perch)
  } else {
    gaps = @placed.map(other => (other.tree.x - perch.tree.x).abs())
    @placed[gaps.find_where(gap => gap == gaps.min()) else panic("no perch is spare")] = perch
  }
}

pub fn Perches.remove(edit self, tree: Tree) {
  claim every perch in @placed { perch.tree != tree and (old @placed).has(perch) }
  claim every perch in old @placed { perch.tree == tree or @placed.has(perch) }

  if @placed.find_where(perch => perch.tree == tree) is some(at) { _ = @placed.remove(at) }
}
