// The game that the page shows. That's the saved one, except that it has a held perch where it
// would hang, and stays as it was at takeoff until a flight has landed.
import ./advice
import ./flight
import ./keeper
import ./perching
import ./rules/game { Game }

pub live game = if perching.dragged is some(perches) {
  Game { ..keeper.game, perches }
} else {
  flight.at_takeoff else keeper.game
}

pub live wind = @game.wind()
pub live forecast = @game.forecast()
pub live notes = advice.about(@game, @forecast)
