// A feather is a record of the weeks in which it grew.
import json { Json }

pub const weeks_to_grow = 3

// How an animal ate in one week. `growth` is what that adds to a feather, as a percentage of the
// usual length for its socket.
pub table Meal | label: Str | growth: Int {
  lean         | "Lean"     | 22
  enough       | "Enough"   | 30
  feast        | "Feast"    | 35
}

pub Meal is Json

// The first band is the tip, which grows first.
pub data Feather { bands: List<Meal> } where 1 <= bands.size <= weeks_to_grow
pub Feather is Json

pub fn Feather.grown_on(meal: Meal) -> Feather {
  Feather { bands: List.filled(weeks_to_grow, meal) }
}

pub fn Feather.is_grown(self) -> Bool {
  claim result == (@bands.size == 3)

  @bands.size == weeks_to_grow
}

// One hungry week is enough to weaken a feather, whatever is eaten afterward.
pub fn Feather.is_weak(self) -> Bool { @bands.has(:lean) }

// As a percentage of the usual length for its socket.
pub fn Feather.length(self) -> Int {
  claim 0 < result <= 105

  // Only three feasts grow a feather of the full length.
  claim (result == 105) == (@bands == [:feast, :feast, :feast])

  @bands.sum(meal => meal.growth)
}

// As a percentage of the usual width. A vane unfurls as it grows, and a weak one is threadbare.
pub fn Feather.width(self) -> Int {
  unfurled = 40 + 20 * @bands.size
  if @is_weak() { unfurled * 7 / 10 } else { unfurled }
}

expect Feather.grown_on(:feast).length() == 105
expect Feather.grown_on(:enough).length() == 90
expect Feather.grown_on(:enough).width() == 100
expect Feather { bands: [:feast] }.width() == 60
expect Feather { bands: [:feast, :lean, :feast] }.length() == 92
expect Feather { bands: [:feast, :lean, :feast] }.width() == 70
