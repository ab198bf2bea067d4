// Draws the sea, from the bottom up.
import browser
import gpu
import graphics { Frame, RenderPass, Texture }
import shading { Camera2d, black, transparent }
import ../sea/portrait { Outline }
import ../sea/sea { Sea }
import ../sea/stone { Berth }
import ./barnacles { Shell }
import ./farewell
import ./foam
import ./footprints
import ./larvae { Figure }
import ./light { Light }
import ./marker
import ./ray
import ./stones
import ./water

pub fn draw(sea: Sea, view: Camera2d, followed: Outline?, canvas: HTMLCanvasElement) {
  var frame = Frame.new(canvas)
  light = Light(sea.ticks, view.size.y / F32(frame.height))
  rocks = gpu.Buffer.of(sea.raft.stones.map(stones.rock_of).sorted_by(rock => -rock.depth))
  figures = larvae.layers(sea)
  below = frame.render_to_texture(frame.width, frame.height, transparent, (edit pass) => {
    pass.camera = view
    draw_depths(edit pass, sea, rocks, light)
    draw_larvae(edit pass, figures.below, light)
  })

  slopes = frame.render_to_texture(
    frame.width.ceil_div(2),
    frame.height.ceil_div(2),
    transparent,
    (edit pass) => {
      pass.camera = view
      draw_ripples(edit pass, sea)
    },
  )

  frame.render_to_screen(black, (edit pass) => {
    pass.camera = view
    draw_surface(edit pass, below, slopes, light)
    draw_bubbles(edit pass, sea, light)
    draw_stones(edit pass, sea, rocks, light)
    draw_farewells(edit pass, sea, light)
    draw_barnacles(edit pass, barnacles.shells(sea), light)
    draw_larvae(edit pass, figures.above, light)
    if followed is some(outline) { draw_marker(edit pass, outline, light) }
  })
}

fn draw_depths(edit pass: RenderPass, sea: Sea, rocks: gpu.Buffer<Berth>, light: Light) {
  pass.fill(pixel => water.depths(pixel.position_2d(), light))
  if sea.visitor is some(manta) {
    pass.draw_quads(
      gpu.Buffer.of([manta]),
      :alpha,
      ray.quad,
      (pixel, _) => ray.color_at(pixel.uv, light),
    )
  }

  pass.draw_quads(
    rocks,
    :alpha,
    rock => stones.shadow_quad(rock, light),
    (pixel, rock) => stones.shadow_at(rock, pixel.position_2d(), light),
  )
}

fn draw_ripples(edit pass: RenderPass, sea: Sea) {
  pass.draw_quads(
    gpu.Buffer.of(sea.wake.ripples),
    :sum,
    foam.ripple_quad,
    (pixel, ripple) => foam.ripple_slope(ripple, pixel.position_2d()),
  )
}

// Ripples bend the view of what's below them.
fn draw_surface(edit pass: RenderPass, below: Texture, slopes: Texture, light: Light) {
  view_size = pass.camera.size
  pass.fill(pixel => {
    ripple = pixel.sample(slopes, pixel.uv).rg()
    refracted = pixel.sample(below, pixel.uv + ripple * 0.25 / view_size).rgb()
    water.surface(refracted, pixel.position_2d(), ripple, light)
  })
}

fn draw_bubbles(edit pass: RenderPass, sea: Sea, light: Light) {
  pass.draw_quads(
    gpu.Buffer.of(sea.wake.bubbles),
    :alpha,
    foam.bubble_quad,
    (pixel, bubble) => foam.bubble_color(bubble, pixel.position_2d(), light),
  )
}

fn draw_stones(edit pass: RenderPass, sea: Sea, rocks: gpu.Buffer<Berth>, light: Light) {
  pass.draw_quads(
    rocks,
    :premultiplied,
    stones.quad,
    (pixel, rock) => stones.waterline_at(rock, pixel.position_2d(), light),
  )
  draw_rocks(edit pass, rocks, light)
  tracks = gpu.Buffer.of(footprints.tracks(sea))
  pass.draw_quads(
    tracks,
    :alpha,
    track => track.quad(),
    (pixel, track) => track.color_at(pixel, light),
  )
}

pub fn draw_rocks(edit pass: RenderPass, rocks: gpu.Buffer<Berth>, light: Light) {
  pass.draw_quads(
    rocks,
    :alpha,
    stones.quad,
    (pixel, rock) => stones.color_at(rock, pixel.position_2d(), light),
  )
}

// These go before the barnacles, so that they don't hide a neighboring stone's either.
fn draw_farewells(edit pass: RenderPass, sea: Sea, light: Light) {
  pass.draw_quads(
    gpu.Buffer.of(sea.raft.stones.filter(stone => stone.is_leaving).map(stone => stone.berth())),
    :alpha,
    leaver => farewell.quad(leaver, light),
    (pixel, leaver) => farewell.color_at(leaver, pixel.position_2d(), light),
  )
}

// All of the shadows go first, so that none falls on a neighbor.
pub fn draw_barnacles(edit pass: RenderPass, listed: List<Shell>, light: Light) {
  shells = gpu.Buffer.of(listed)
  pass.draw_quads(
    shells,
    :premultiplied,
    shell => shell.shadow_quad(),
    (pixel, shell) => shell.shadow_at(pixel.position_2d(), light),
  )
  pass.draw_quads(
    shells,
    :alpha,
    shell => shell.quad(),
    (pixel, shell) => shell.color_at(pixel.position_2d(), light),
  )
}

fn draw_larvae(edit pass: RenderPass, figures: List<Figure>, light: Light) {
  pass.draw_quads(
    gpu.Buffer.of(figures),
    :premultiplied,
    figure => figure.quad(),
    (pixel, figure) => figure.color_at(pixel, light),
  )
}

fn draw_marker(edit pass: RenderPass, around: Outline, light: Light) {
  pass.draw_quads(
    gpu.Buffer.of([around]),
    :alpha,
    outline => marker.quad(outline, light),
    (pixel, outline) => marker.color_at(outline, pixel.position_2d(), light),
  )
}
