// The forest is three canvases, one on top of another, so that only what moves is painted each
// frame. A windy week has a fourth, for the air, which lies under the paths and the labels.
import browser
import extra/gestures
import ../keeper
import ../paint/fliers
import ../paint/gusts
import ../paint/plans
import ../paint/scenery
import ../paint/shapes { Pen, Point }
import ../paint/stage
import ../paint/weather
import ../rules/forest { Perch }
import ./labels { PerchLabel, TreeNames, WindLabels }

// A finger takes hold of a perch from this many pixels of the screen away.
const finger_reach = 16.0

var fingers = gestures.Pointers.new()

// Where a finger came down on a trunk, until it's known whether that's a tap or a swipe.
var touched: Perch? = none

// Where a click would hang a perch.
var aimed: Perch? = none

// It's shown faintly there, unless that tree has a perch already.
live previewed: Perch? = if @aimed is some(perch)
    and not keeper.is_flying
    and not keeper.is_dragging
    and keeper.current.perches.on(perch.tree) is none {
  perch
} else {
  none
}

var sharpness = if window.device_pixel_ratio > 1.0 { 2 } else { 1 }
live pixels_across = stage.width.to_int_clamped() * @sharpness
live pixels_down = stage.height.to_int_clamped() * @sharpness

fn wipe(pen: Pen) {
  pen.reset()
  pen.scale(@sharpness, @sharpness)
}

fn animate(canvas: HTMLCanvasElement, paint_frame: fn(Pen, F64)) {
  pen = canvas.get_context("2d") else return
  is_still = Window.matches_media("(prefers-reduced-motion: reduce)")
  var clock = 0.0
  loop {
    wipe(pen)
    paint_frame(pen, clock)
    now = await Window.next_frame()
    if not is_still { clock = now / 1000.0 }
  }
}

fn paint_air(pen: Pen, clock: F64) {
  if keeper.wind is some(wind) { gusts.paint(pen, wind, clock) }
}

fn paint_life(pen: Pen, clock: F64) {
  weather.paint(pen, keeper.current.season(), keeper.wind, clock)
  for rank, outing in keeper.forecast.outings {
    weather.paint_shed_feathers(pen, outing.animal, keeper.wind, clock)
    fliers.paint(pen, outing, rank, keeper.flown_seconds, clock)
  }
}

fn paint_plans(pen: Pen) {
  season = keeper.current.season()
  for outing in keeper.forecast.outings { plans.paint_path(pen, outing, false) }
  plans.paint_path(pen, keeper.selected, true)
  for perch in keeper.current.perches.all() { plans.paint_perch(pen, perch, season) }
  if keeper.is_flying { return }

  fliers.paint_preview(pen, keeper.selected)
  if @previewed is some(perch) {
    pen.global_alpha = 0.6
    plans.paint_perch(pen, perch, season)
    pen.global_alpha = 1
  }
}

fn point_of(event: PointerEvent) -> Point {
  scale = stage.width / event.width
  Point(event.x * scale, event.y * scale)
}

fn press(event: PointerEvent) {
  if event.button != 0 { return }
  point = point_of(event)
  if not event.touch {
    if stage.perch_under(point) is some(perch) { keeper.start_drag(event.id, perch) }
    return
  }

  @fingers.press(event)
  nearest = stage.perch_near(point)
  is_on_perch = keeper.current.perches.on(nearest.tree) is some(hung)
    and stage.distance_to_tray(hung, point) <= finger_reach * stage.width / event.width
  @touched = if is_on_perch { none } else { stage.perch_under(point) }
  if is_on_perch { keeper.start_drag(event.id, nearest) }
}

fn follow(event: PointerEvent) {
  if not event.touch { @aimed = stage.perch_under(point_of(event)) }

  // A finger that sets off sideways from a trunk carries a perch. Up or down, it's scrolling.
  if @fingers.move(event) is some(motion) and @touched is some(perch) {
    @touched = none
    is_sideways = motion.pointer_count == 1 and motion.dx.abs() > motion.dy.abs()
    if is_sideways { keeper.start_drag(event.id, perch) }
  }

  keeper.drag_to(event.id, stage.perch_near(point_of(event)))
}

fn lift(event: PointerEvent) {
  is_tap = @fingers.lift(event)
  if is_tap and @touched is some(perch) { keeper.start_drag(event.id, perch) }
  keeper.finish_drag(event.id)
}

fn interrupt(event: PointerEvent) {
  @fingers.cancel(event)
  keeper.cancel_drag()
}

// This comes just after the finger's pointerdown, which has picked up any perch that it's on.
fn start_touch(event: Event) {
  // The page is still coasting from a swipe, so the finger is there to stop it.
  if not event.cancelable {
    @touched = none
    keeper.cancel_drag()
  }

  // The page mustn't scroll under a held perch.
  if keeper.is_dragging { event.prevent_default() }
}

pub view Woods() {
  live season = keeper.current.season()

  task paint_scenery {
    restart on @season

    await next_draw()
    pen = document.element("canvas#scenery").get_context("2d") else return
    wipe(pen)
    scenery.paint(pen, @season)
  }

  task repaint_plans {
    restart on keeper.current, keeper.selected.animal.id, keeper.is_flying, @previewed

    await next_draw()
    pen = document.element("canvas#plans").get_context("2d") else return
    wipe(pen)
    paint_plans(pen)
  }

  <div class="woods">
    <canvas id="scenery" width={@pixels_across} height={@pixels_down} aria-hidden="true"></canvas>
    if keeper.wind is not none {
      <canvas
        id="air"
        width={@pixels_across}
        height={@pixels_down}
        aria-hidden="true"
        on.mount={await animate(element, paint_air)}
      ></canvas>
    }
    <canvas id="plans" width={@pixels_across} height={@pixels_down} aria-hidden="true"></canvas>
    <TreeNames season={@season}/>
    if keeper.wind is some(wind) { <WindLabels wind={wind}/> }
    for perch in keeper.current.perches.all() { <PerchLabel perch={perch} season={@season}/> }
    if @previewed is some(perch) {
      <PerchLabel perch={perch} season={@season} is_faint={true}/>
    }
    <canvas
      id="forest"
      class.aimed={@aimed is not none and not keeper.is_flying}
      class.held={keeper.is_dragging}
      width={@pixels_across}
      height={@pixels_down}
      role="img"
      aria-label="The forest, with the perches and each animal's path"
      on.pointerdown={press(event)}
      on.pointermove={follow(event)}
      on.pointerup={lift(event)}
      on.pointercancel={interrupt(event)}
      on.pointerleave={@aimed = none}
      on.touchstart={start_touch(browser.event_of(event.handle) else return)}
      on.mount={await animate(element, paint_life)}
    ></canvas>
  </div>
}
