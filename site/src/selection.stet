// The animal that's in the close-up, and has its path picked out in the forest.
import ./shown

// This is Soot's id in every new game.
const first_id = 0

var selected_id = first_id

// If the selected animal has gone, the oldest stands in.
pub live outing = shown.forecast.outings.first_where(outing => outing.animal.id == @selected_id)
  else shown.forecast.outings[0]

pub fn select(id: Int) { @selected_id = id }

pub fn reset() { @selected_id = first_id }
