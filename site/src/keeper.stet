// The game that's being played, which is saved in the browser after every change.
import storage
import ./rules/game { Game }

var first_seed = new_seed()
live saved = storage.slot("game", Game(@first_seed))

pub live current = @saved.value
pub live forecast = @current.forecast()

var selected_id = 0

// If the selected animal has gone, the oldest stands in.
pub live selected = @forecast.outings.first_where(outing => outing.animal.id == @selected_id)
  else @forecast.outings[0]

fn new_seed() -> u32 { u32(Random.below(1_000_000_000)) }
