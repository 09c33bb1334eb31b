// Hanging, dragging and taking down perches.
import ./flight
import ./keeper
import ./rules/forest { Perch, Perches, Tree }
import ./scrolling

// A perch in the player's hand, and the others that stay where they are.
data Drag { pointer: Int, held: Perch, others: Perches }

type Move = hold(Drag) | hang_all(Perches) | place(Perch) | take_down(Tree)

var drag: Drag? = none

pub live is_dragging = @drag is not none
live can_pick_up = not @is_dragging and not flight.is_under_way

// What the drag would leave. The page shows this, but nothing is saved until the perch is hung.
pub live dragged = @drag.map(drag => with_held(drag.others, drag.held))

// Any move may shorten the advice, so they all come through here, where the page is held still.
fn make(move: Move) {
  scrolling.hold_still()
  if move is not :hold(_) { hang_held_perch() }
  match move {
    :hold(drag) => @drag = drag
    :hang_all(perches) => keeper.set_perches(perches)
    :place(perch) => keeper.place_perch(perch)
    :take_down(tree) => keeper.remove_perch(tree)
  }
}

// The perches that stay where they are when one is brought here. `Perches.place` chooses which one
// comes: the tree's own, a spare one or the nearest. Removing that one then leaves the rest.
fn left_behind(held: Perch) -> Perches {
  var others = keeper.game.perches
  others.place(held)
  others.remove(held.tree)
  others
}

// The held one is saved last, so it's the last to be taken when two are equally near a tree.
fn with_held(others: Perches, held: Perch) -> Perches { Perches(others.all() + [held]) }

// These are for a pointer on the forest.

pub fn tap(perch: Perch) {
  if @can_pick_up { make(:hang_all(with_held(left_behind(perch), perch))) }
}

pub fn start_drag(pointer: Int, held: Perch) {
  if @can_pick_up {
    make(:hold(Drag { pointer, held, others: left_behind(held) }))
  }
}

// A held perch passes over any tree that has one already.
pub fn drag_to(pointer: Int, perch: Perch) {
  if @drag is some(drag)
      and drag.pointer == pointer
      and drag.held != perch
      and drag.others.on(perch.tree) is none {
    make(:hold(Drag { ..drag, held: perch }))
  }
}

pub fn finish_drag(pointer: Int) {
  if @drag?.pointer == pointer { hang_held_perch() }
}

pub fn cancel_drag() { @drag = none }

// Whatever uses the perches does this first, so that it acts on the ones that the page shows.
pub fn hang_held_perch() {
  keeper.set_perches(@dragged else return)
  @drag = none
}

// These are for the Perches tab.

pub fn place(perch: Perch) { make(:place(perch)) }

pub fn take_down(tree: Tree) { make(:take_down(tree)) }
