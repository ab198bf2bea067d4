// The picture of one stone in the log.
import browser
import graphics
import ../picture/specimen
import ../sea/logbook { Entry }
import ../stage
import ../world

// A long log would fill the GPU's memory, so a picture only has a canvas while it's near the view.
pub view Plate(entry: Entry) {
  var is_near = false

  fn watch(plate: HTMLElement) {
    IntersectionObserver(
      changes => @is_near = changes.last()?.is_intersecting == true,
      scroll_margin: "200px",
    ).observe(plate)
  }

  <span
    class="plate"
    role="img"
    aria-label="{logbook.name(entry.id)} by daylight"
    on.mount={watch(element)}
  >
    if @is_near { <Drawing entry={entry}/> }
  </span>
}

view Drawing(entry: Entry) {
  var screen: HTMLCanvasElement? = none
  var width = 0
  live colony = world.sea.population.colonies[entry.id]

  fn watch(canvas: HTMLCanvasElement) {
    (@screen, @width) = (canvas, canvas.client_width)
    ResizeObserver(_ => @width = canvas.client_width).observe(canvas)
  }

  // A lost GPU takes the picture with it, and this starts again once there's another.
  task paint {
    run while stage.has_gpu == true and @screen is some(canvas)
    restart on entry.pumice, @colony, @width

    graphics.resize_to_display(canvas)
    specimen.draw(entry.pumice, @colony, canvas)
  }

  <canvas on.mount={watch(element)}></canvas>
}
