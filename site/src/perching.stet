// Hanging, dragging and taking down perches.
import ./flight
import ./keeper
import ./rules/forest { Perch, Perches, Tree }
import ./scrolling

// A perch in the player's hand, and the others that stay where they are.
data Drag { pointer: Int, held: Perch, others: Perches }

var drag: Drag? = none

pub live is_dragging = @drag is not none

// What the drag would leave. The page shows this, but nothing is saved until the perch is hung.
pub live dragged = @drag?.perches()

fn Drag.perches(self) -> Perches { Perches(@others.all() + [@held]) }

pub fn start_drag(pointer: Int, held: Perch) {
  if @is_dragging or flight.is_under_way { return }
  scrolling.hold_still()
  var others = keeper.game.perches
  others.place(held)
  others.remove(held.tree)
  @drag = Drag { pointer, held, others }
}

// A held perch passes over any tree that has one already.
pub fn drag_to(pointer: Int, perch: Perch) {
  if @drag is some(drag)
      and drag.pointer == pointer
      and drag.held != perch
      and drag.others.on(perch.tree) is none {
    scrolling.hold_still()
    @drag = Drag { ..drag, held: perch }
  }
}

pub fn finish_drag(pointer: Int) {
  if @drag?.pointer == pointer { hang_held_perch() }
}

// Whatever uses the perches does this first, so that it acts on the ones that the page shows.
pub fn hang_held_perch() {
  keeper.set_perches(@dragged else return)
  @drag = none
}

pub fn cancel_drag() { @drag = none }

pub fn place(perch: Perch) {
  scrolling.hold_still()
  hang_held_perch()
  keeper.place_perch(perch)
}

pub fn take_down(tree: Tree) {
  scrolling.hold_still()
  hang_held_perch()
  keeper.remove_perch(tree)
}
