// The forest is three canvases, one on top of another, so that only what moves is painted each
// frame. A windy week has a fourth, for the air, which lies under the paths and the labels.
import browser
import ../flight
import ../paint/drift
import ../paint/fliers
import ../paint/gusts
import ../paint/plans
import ../paint/scenery
import ../paint/shapes { Pen }
import ../paint/stage
import ../selection
import ../shown
import ./aiming { AimedCanvas }
import ./labels { PerchLabel, TreeNames, WindLabels }

var sharpness = if window.device_pixel_ratio > 1.0 { 2 } else { 1 }
live pixels_across = stage.width.to_int_clamped() * @sharpness
live pixels_down = stage.height.to_int_clamped() * @sharpness

fn wipe(pen: Pen) {
  pen.reset()
  pen.scale(@sharpness, @sharpness)
}

fn animate(canvas: HTMLCanvasElement, paint_frame: fn(Pen, F64)) {
  pen = canvas.get_context("2d") else return
  is_still = Window.matches_media("(prefers-reduced-motion: reduce)")
  var clock = 0.0
  loop {
    wipe(pen)
    paint_frame(pen, clock)
    now = await Window.next_frame()
    if not is_still { clock = now / 1000.0 }
  }
}

fn paint_air(pen: Pen, clock: F64) {
  if shown.wind is some(wind) { gusts.paint(pen, wind, clock) }
}

fn paint_life(pen: Pen, clock: F64) {
  drift.paint(pen, shown.game.season(), shown.wind, clock)
  for rank, outing in shown.forecast.outings {
    drift.paint_shed_feathers(pen, outing.animal, shown.wind, clock)
    fliers.paint(pen, outing, rank, flight.seconds_flown, clock)
  }
}

fn paint_plans(pen: Pen) {
  season = shown.game.season()
  for outing in shown.forecast.outings { plans.paint_path(pen, outing, false) }
  plans.paint_path(pen, selection.outing, true)
  for perch in shown.game.perches.all() { plans.paint_perch(pen, perch, season) }
  if flight.is_under_way { return }

  fliers.paint_preview(pen, selection.outing)
  if aiming.previewed is some(perch) {
    pen.global_alpha = 0.6
    plans.paint_perch(pen, perch, season)
    pen.global_alpha = 1
  }
}

pub view Woods() {
  live season = shown.game.season()

  task paint_scenery {
    restart on @season

    await next_draw()
    pen = document.element("canvas#scenery").get_context("2d") else return
    wipe(pen)
    scenery.paint(pen, @season)
  }

  task repaint_plans {
    restart on shown.game, selection.outing.animal.id, flight.is_under_way, aiming.previewed

    await next_draw()
    pen = document.element("canvas#plans").get_context("2d") else return
    wipe(pen)
    paint_plans(pen)
  }

  <div class="woods">
    <canvas id="scenery" width={@pixels_across} height={@pixels_down} aria-hidden="true"></canvas>
    if shown.wind is not none {
      <canvas
        id="air"
        width={@pixels_across}
        height={@pixels_down}
        aria-hidden="true"
        on.mount={await animate(element, paint_air)}
      ></canvas>
    }
    <canvas id="plans" width={@pixels_across} height={@pixels_down} aria-hidden="true"></canvas>
    <TreeNames season={@season}/>
    if shown.wind is some(wind) { <WindLabels wind={wind}/> }
    for perch in shown.game.perches.all() { <PerchLabel perch={perch} season={@season}/> }
    if aiming.previewed is some(perch) {
      <PerchLabel perch={perch} season={@season} is_faint={true}/>
    }
    <AimedCanvas
      id="forest"
      width={@pixels_across}
      height={@pixels_down}
      role="img"
      aria-label="The forest, with the perches and each animal's path"
      on.mount={await animate(element, paint_life)}
    />
  </div>
}
