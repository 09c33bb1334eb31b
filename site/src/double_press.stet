// The first half of a double click or tap can close a dialog or a notice. This keeps the second
// half from whatever is there instead. Stet does that for controls, but a canvas isn't one.
import browser
import ./paint/shapes { Point }

const closable = "dialog, .alert"

// A slow double click takes half a second.
const longest_pause = 750ms

// How many pixels apart the two halves can be.
const mouse_slip = 10.0
const finger_slip = 40.0

var first_half: Point? = none
var is_dropping = false

fn point_of(event: MouseEvent) -> Point { Point(event.client_x, event.client_y) }

fn is_on_closable(event: Event) -> Bool {
  event.target?.as<Element>()?.closest(closable) is not none
}

fn drop(event: Event) {
  event.prevent_default()
  event.stop_propagation()
}

task await_second_half {
  run while @first_half is not none

  // A slider moves on a touchstart. Listening for one slows scrolling, so it's only for this while.
  document.on_touchstart(event => if @is_dropping { drop(event) }, capture: true, passive: false)
  await sleep(longest_pause)
  @first_half = none
}

fn press(event: browser.PointerEvent) {
  slip = if event.pointer_type == "mouse" { mouse_slip } else { finger_slip }
  @is_dropping = @first_half is some(first)
    and first.distance_to(point_of(event)) <= slip
    and not is_on_closable(event)
  if @is_dropping { drop(event) } else { @first_half = none }
}

fn click(event: MouseEvent) {
  is_from_keyboard = event.detail == 0
  if is_from_keyboard { return }
  if @is_dropping { drop(event) }
  if is_on_closable(event) { @first_half = point_of(event) }
}

// These hear each press before anything on the page does.
pub fn drop_second_halves() {
  document.on_pointerdown(event => press(event), capture: true)
  document.on_click(event => click(event), capture: true)
}
