// The saved game, and the moves that change it. It's saved in the browser after each one.
import storage
import ./flight
import ./perching
import ./rules/feather { Meal }
import ./rules/forest { Perch, Perches, Tree }
import ./rules/game { Game }
import ./rules/nest

pub const save_key = "game"

var drawn_seed = new_seed()

// A first game isn't saved until its first move, but its winds are on show before that.
live first_seed = storage.slot("first_seed", @drawn_seed, shows_notice: false)
live saved = storage.slot(save_key, Game(@first_seed.value), on.outside_change: drop_half_done())

// Views read `shown.game`, which differs from this during a drag or a flight.
pub live game = @saved.value

// Whether a new game stands in for a save that can't be read. A slot that has read a game before
// goes on with that one.
pub live is_stand_in = @saved.is_unreadable and @saved.found is none

fn new_seed() -> u32 { u32(Random.below(1_000_000_000)) }

task keep_first_seed {
  run while @saved.found is none and @first_seed.found is none

  @first_seed.set(@drawn_seed)
}

// A drag or a flight means nothing once its game has been replaced.
fn drop_half_done() {
  perching.cancel_drag()
  flight.stop()
}

pub fn start_over() {
  drop_half_done()
  @saved.set(Game(new_seed()))
}

pub fn set_perches(perches: Perches) { @saved.change(it => it.perches = copy perches) }

pub fn place_perch(perch: Perch) { @saved.change(it => it.perches.place(perch)) }

pub fn remove_perch(tree: Tree) { @saved.change(it => it.perches.remove(tree)) }

pub fn plan_meal(id: Int, meal: Meal) { @saved.change(it => it.plan_meal(id, meal)) }

pub fn start_molt(id: Int) { @saved.change(it => it.start_molt(id)) }

pub fn lay(one_id: Int, other_id: Int) { @saved.change(it => nest.lay(edit it, one_id, other_id)) }

pub fn hatch(egg: Int) { @saved.change(it => nest.hatch(edit it, egg)) }

pub fn release(id: Int) { @saved.change(it => nest.release(edit it, id)) }

pub fn fly_week() { @saved.change(it => it.fly_week()) }
