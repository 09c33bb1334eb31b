// The forest's canvas.
import browser
import ../keeper
import ../paint/scenery
import ../paint/shapes { Pen }
import ../paint/stage

var sharpness = if window.device_pixel_ratio > 1.0 { 2 } else { 1 }
live pixels_across = stage.width.to_int_clamped() * @sharpness
live pixels_down = stage.height.to_int_clamped() * @sharpness

fn wipe(pen: Pen) {
  pen.reset()
  pen.scale(@sharpness, @sharpness)
}

pub view Woods() {
  live season = keeper.current.season()

  task paint_scenery {
    restart on @season

    await next_draw()
    pen = document.element("canvas#scenery").get_context("2d") else return
    wipe(pen)
    scenery.paint(pen, @season)
  }

  <div class="woods">
    <canvas id="scenery" width={@pixels_across} height={@pixels_down} aria-hidden="true"></canvas>
  </div>
}
