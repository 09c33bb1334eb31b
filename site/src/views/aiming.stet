// What a mouse or a finger on the forest means for the perches.
import browser
import extra/gestures
import ../flight
import ../paint/shapes { Point }
import ../paint/stage
import ../perching
import ../rules/forest { Perch }
import ../shown

// It lies over the rest of the forest, so that it hears every pointer.
pub view AimedCanvas(...canvas) {
  <canvas
    class.aimed={@hovered is not none and not flight.is_under_way}
    class.held={perching.is_dragging}
    on.pointerdown={if event.touch { press_finger(event) } else { press_mouse(event) }}
    on.pointermove={if event.touch { move_finger(event) } else { move_mouse(event) }}
    on.pointerup={if event.touch { lift_finger(event) } else { perching.finish_drag(event.id) }}
    on.pointercancel={interrupt(event)}
    on.pointerleave={@hovered = none}
    on.touchstart={start_touch(browser.event_of(event.handle) else return)}
    ...
  ></canvas>
}

fn point_of(event: PointerEvent) -> Point {
  scale = stage.width / event.width
  Point(event.x * scale, event.y * scale)
}

// A mouse can't mean to scroll, so a press on a trunk picks up a perch at once.

// Where a click would hang a perch.
var hovered: Perch? = none

// It's shown faintly there, unless that tree has a perch already.
pub live previewed: Perch? = if @hovered is some(perch)
    and not flight.is_under_way
    and not perching.is_dragging
    and shown.game.perches.on(perch.tree) is none {
  perch
} else {
  none
}

fn press_mouse(event: PointerEvent) {
  if event.button != 0 { return }
  if stage.perch_under(point_of(event)) is some(perch) { perching.start_drag(event.id, perch) }
}

fn move_mouse(event: PointerEvent) {
  @hovered = stage.perch_under(point_of(event))
  perching.drag_to(event.id, stage.perch_near(point_of(event)))
}

// A finger that lands on a perch picks it up at once too. On a bare trunk, it depends on what comes
// next: a tap hangs a perch, a slide sideways carries one, and a swipe up or down only scrolls.

// A finger takes hold of a perch from this many pixels of the screen away.
const finger_reach = 16.0

var fingers = gestures.Pointers.new()

// Where a finger came down on a bare trunk, until it's known what it means.
var undecided: Perch? = none

fn press_finger(event: PointerEvent) {
  if event.button != 0 { return }
  @fingers.press(event)
  point = point_of(event)
  nearest = stage.perch_near(point)
  is_on_perch = shown.game.perches.on(nearest.tree) is some(hung)
    and stage.distance_to_tray(hung, point) <= finger_reach * stage.width / event.width
  @undecided = if is_on_perch { none } else { stage.perch_under(point) }
  if is_on_perch { perching.start_drag(event.id, nearest) }
}

fn move_finger(event: PointerEvent) {
  if @fingers.move(event) is some(motion) and @undecided is some(perch) {
    @undecided = none
    is_sideways = motion.pointer_count == 1 and motion.dx.abs() > motion.dy.abs()
    if is_sideways { perching.start_drag(event.id, perch) }
  }

  perching.drag_to(event.id, stage.perch_near(point_of(event)))
}

fn lift_finger(event: PointerEvent) {
  is_tap = @fingers.lift(event)
  if is_tap and @undecided is some(perch) { perching.tap(perch) }
  perching.finish_drag(event.id)
}

// The browser has taken the pointer, which is usually to scroll.
fn interrupt(event: PointerEvent) {
  @fingers.cancel(event)
  perching.cancel_drag()
}

// A touchstart comes just after `press_finger`, and is the only chance to stop a scroll.
fn start_touch(event: Event) {
  // The page is still coasting from a swipe, so the finger is there to stop it.
  if not event.cancelable {
    @undecided = none
    perching.cancel_drag()
  }

  // The page mustn't scroll under a held perch.
  if perching.is_dragging { event.prevent_default() }
}
