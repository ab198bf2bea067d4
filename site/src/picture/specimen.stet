// Draws one stone by itself, dry on squared paper, as a museum would show it. It's always noon
// there and nothing stirs, so the picture depends only on the stone and its shells.
import browser
import gpu
import graphics { Frame }
import shading { Camera2d, Rgb, Vec2, abs, fract, noise, rgb, smoothstep, srgb, vec2 }
import ../rules/colony { Colony }
import ../sea/pumice { Pumice }
import ../sea/stone { Berth }
import ./barnacles
import ./light { Light }
import ./scene

const paper = srgb(0xefe6d0)

// Each stone fills its picture, so the paper's squares give the scale. They're this wide.
const square: F32 = 2.5

// The part of the paper that the picture shows, around the stone's center.
pub fn framing(pumice: Pumice) -> Camera2d {
  reach = vec2(1, 1) * (pumice.bound() + 1)
  Camera2d { top_left: reach * -1, size: reach * 2 }
}

// The canvas has to be square.
pub fn draw(pumice: Pumice, colony: Colony, canvas: HTMLCanvasElement) {
  (frame, view) = (Frame.new(canvas), framing(pumice))
  light = Light(0, view.size.y / F32(frame.height))
  rock = Berth { pumice, at: Vec2.zero(), facing: vec2(1, 0), depth: 0 }
  frame.render_to_screen(paper, (edit pass) => {
    pass.camera = view
    pass.fill(pixel => paper_at(pixel.position_2d(), pumice, light))
    scene.draw_rocks(edit pass, gpu.Buffer.of([rock]), light)
    scene.draw_barnacles(edit pass, barnacles.mounted(colony), light)
  })
}

fn paper_at(at: Vec2, pumice: Pumice, light: Light) -> Rgb {
  off_line = (at / square + 0.5).map(share => abs(fract(share) - 0.5)) * square
  ruling = light.coverage(min(off_line.x, off_line.y) - light.pixel * 0.3)
  dimming = smoothstep(0.8, 2, at.length() / pumice.radius) * 0.3 + noise(at * 5) * 0.05

  // There's a soft shadow away from the sun, and a deeper one where the stone rests.
  cast = smoothstep(2, -1.2, pumice.outside(at + light.sunward.xy() * 1.5))
  contact = smoothstep(1, 0, pumice.outside(at + light.sunward.xy() * 0.4))
  paper.mix(rgb(0.5, 0.4, 0.26), ruling * 0.25 + dimming).mix(rgb(0.06, 0.04, 0.025), cast * 0.7)
    * (1 - contact * 0.5)
}
