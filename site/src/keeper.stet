// The game that's being played, which is saved in the browser after every change.
import storage
import ./rules/forest { Perch, Perches, Tree }
import ./rules/game { Game }

// A perch in the player's hand, and the others that stay where they are.
data Drag { pointer: Int, held: Perch, others: Perches }

var first_seed = new_seed()
var drag: Drag? = none
var selected_id = 0

live saved = storage.slot("game", Game(@first_seed), on.outside_change: cancel_drag())

// The page shows what a drag would do, but nothing is saved until the perch is let go.
pub live current = if @drag is some(drag) {
  Game { ..@saved.value, perches: drag.perches() }
} else {
  @saved.value
}

pub live forecast = @current.forecast()
pub live is_dragging = @drag is not none

// If the selected animal has gone, the oldest stands in.
pub live selected = @forecast.outings.first_where(outing => outing.animal.id == @selected_id)
  else @forecast.outings[0]

fn new_seed() -> u32 { u32(Random.below(1_000_000_000)) }

fn Drag.perches(self) -> Perches { Perches(@others.all() + [@held]) }

pub fn start_drag(pointer: Int, held: Perch) {
  if @is_dragging { return }
  var others = @current.perches
  others.place(held)
  others.remove(held.tree)
  @drag = Drag { pointer, held, others }
}

// A held perch passes over any tree that has one already.
pub fn drag_to(pointer: Int, perch: Perch) {
  if @drag is some(drag)
      and drag.pointer == pointer
      and drag.held != perch
      and drag.others.on(perch.tree) is none {
    @drag = Drag { ..drag, held: perch }
  }
}

pub fn finish_drag(pointer: Int) {
  if @drag?.pointer != pointer { return }
  perches = @current.perches
  @saved.change(it => it.perches = copy perches)
  @drag = none
}

pub fn cancel_drag() { @drag = none }

pub fn place_perch(perch: Perch) { @saved.change(it => it.perches.place(perch)) }

pub fn remove_perch(tree: Tree) { @saved.change(it => it.perches.remove(tree)) }
