// Draws the sea, from the bottom up.
import browser
import gpu
import graphics { Frame, RenderPass }
import shading { Camera2d, black, transparent }
import ../sea/sea { Sea }
import ./larvae { Figure }
import ./light { Light }
import ./stones { Rock }
import ./water

pub fn draw(sea: Sea, view: Camera2d, canvas: HTMLCanvasElement) {
  var frame = Frame.new(canvas)
  light = Light(sea.current.time, view.size.y / F32(frame.height))
  rocks = gpu.Buffer.of(sea.raft.stones.map(Rock.of))
  below = frame.render_to_texture(frame.width, frame.height, transparent, (edit pass) => {
    pass.camera = view
    draw_below(edit pass, sea, rocks, light)
  })

  frame.render_to_screen(black, (edit pass) => {
    pass.camera = view
    pass.fill(pixel => {
      at = pixel.position_2d()
      water.surface(pixel.sample(below, pixel.uv).rgb(), at, water.swell(at, light.time), light)
    })

    draw_afloat(edit pass, rocks, light)
  })
}

fn draw_below(edit pass: RenderPass, sea: Sea, rocks: gpu.Buffer<Rock>, light: Light) {
  pass.fill(pixel => water.depths(pixel.position_2d(), light))
  pass.draw_quads(
    rocks,
    :alpha,
    rock => rock.shadow_quad(light),
    (pixel, rock) => rock.shadow_at(pixel.position_2d(), light),
  )
  draw_larvae(edit pass, larvae.drifters(sea), light)
}

fn draw_afloat(edit pass: RenderPass, rocks: gpu.Buffer<Rock>, light: Light) {
  pass.draw_quads(
    rocks,
    :premultiplied,
    rock => rock.quad(),
    (pixel, rock) => rock.color_at(pixel.position_2d(), light),
  )
}

fn draw_larvae(edit pass: RenderPass, figures: List<Figure>, light: Light) {
  pass.draw_quads(
    gpu.Buffer.of(figures),
    :premultiplied,
    figure => figure.quad(),
    (pixel, figure) => figure.color_at(pixel, light),
  )
}
