// What the keys do on the canvas. They move a sight, which stands in for a pointer.
import shading { Vec2, vec2 }
import extra/gestures
import ./world

// The sight keeps this share of the window between itself and each edge.
const margin: F32 = 0.03

// Where the sight is, as a share of the window's width and height.
pub var sight = vec2(0.5, 0.5)

pub fn press(event: KeyEvent) {
  // An arrow's motion is a tenth of the frame, and moves the picture the opposite way to the sight.
  if gestures.key(event, 10.0, 10.0) is some(motion) {
    if motion.scale == 1.0 {
      aim(vec2(F32(-motion.dx), F32(-motion.dy)))
    } else {
      world.pinch(place(), F32(motion.scale), Vec2.zero())
    }
  } else if event.key == " " {
    if not event.repeat { grab_or_let_go() }
  } else if event.key == "Enter" {
    if not event.repeat { world.pick(world.whoever_is_at(place())) }
  } else {
    return
  }

  event.prevent_default()
}

// At the window's edge, the camera moves instead.
fn aim(toward: Vec2) {
  size = world.window().size
  wanted = @sight + toward * (size.length() / 100) / size
  @sight = wanted.map(share => share.clamp(margin, 1 - margin))
  if @sight != wanted { world.pinch(place(), 1, (@sight - wanted) * size) }
  if world.is_holding { world.drag(place()) }
}

fn grab_or_let_go() {
  if world.is_holding { world.let_go() } else { world.grab(place()) }
}

fn place() -> Vec2 { world.window().top_left + @sight * world.window().size }
