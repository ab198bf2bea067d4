// The canvas, and the loop that steps the world and draws it there.
import browser
import gpu
import graphics
import ./keyboard
import ./overlay
import ./picture/scene
import ./pointer
import ./sea/tick
import ./world

const tick_ms = 1000.0 / F64(tick.per_second)

// This is none until the browser has answered.
pub var has_gpu: Bool? = none
var screen: HTMLCanvasElement? = none

// A browser may take its GPU away, as after a long sleep, and then have none for a while.
task find_gpu {
  loop {
    @has_gpu = await gpu.start()
    if @has_gpu == true {
      await gpu.lost()
      @has_gpu = none
    }

    await sleep(2s)
  }
}

task play {
  run while @has_gpu == true and @screen is some(canvas)

  var last_frame = await Window.next_frame(), unspent = tick_ms / 4.0
  loop {
    now = await Window.next_frame()

    // A hidden tab gets no frames, so the time to catch up on is limited.
    unspent = min(unspent + now - last_frame, 6.25 * tick_ms)
    last_frame = now
    graphics.resize_to_display(canvas)
    world.reshape(F32(max(canvas.width, 1)) / F32(max(canvas.height, 1)))
    panels = overlay.measure()
    while unspent >= tick_ms {
      world.step(panels)
      unspent -= tick_ms
    }

    scene.draw(world.sea, world.window(), world.subject?.outline, canvas)
  }
}

pub view Stage() {
  <canvas
    role="application"
    tabindex="0"
    aria-label="Pumice stones afloat among clouds of barnacle larvae"
    class.can-grab={pointer.is_over_stone}
    class.holding={world.is_holding}
    on.mount={@screen = element}
    on.pointerdown={pointer.press(event)}
    on.pointermove={pointer.move(event)}
    on.pointerup={pointer.lift(event)}
    on.pointercancel={pointer.cancel(event)}
    on.wheel={pointer.turn_wheel(event)}
    // A click doesn't take the focus, or the next key would bring out the sight.
    on.mousedown={event.prevent_default()}
    on.keydown={keyboard.press(event)}
    on.blur={world.let_go()}
  ></canvas>
  <div
    class="sight"
    style.left="{keyboard.sight.x * 100}%"
    style.top="{keyboard.sight.y * 100}%"
  ></div>
}
