// What the mouse and fingers do on the canvas. One that's on a stone drags it. Otherwise they pan
// and zoom, and a tap picks someone to follow.
import shading { Vec2, vec2 }
import extra/gestures { Motion }
import ./presses { Press }
import ./world

pub var is_over_stone = false
var pointers = gestures.Pointers.new()

// `at` is where the press began. Whoever was `found` there may have swum on by the time it ends.
data Aim { press: Press, at: Vec2, found: Int? }

// The press that's on the sea, until it turns into a drag or a pinch.
var aim: Aim? = none

pub fn press(event: PointerEvent) {
  if event.button != 0 { return }
  @pointers.press(event)
  @aim = none
  if @pointers.count() > 1 { return world.let_go() }

  (begun, at) = (Press.of(event), place_of(event))
  if not begun.is_second_half() { world.grab(at) }
  @aim = Aim { press: begun, at, found: world.whoever_is_at(at) }
}

pub fn move(event: PointerEvent) {
  @is_over_stone = world.sea.raft.stone_at(place_of(event)) is not none
  motion = @pointers.move(event) else return
  if @aim is some(aim) and aim.press.is_only_slipping(event) { return }

  // A second half only takes hold now that it's a drag.
  if @aim.take() is some(aim) and aim.press.is_second_half() { world.grab(aim.at) }
  presses.turn_into_drag()
  if world.is_holding { world.drag(place_of(event)) } else { move_camera(motion, event) }
}

pub fn lift(event: PointerEvent) {
  is_tap = @pointers.lift(event)
  if is_tap and @aim is some(aim) and not aim.press.is_second_half() { world.pick(aim.found) }
  world.let_go()
}

pub fn cancel(event: PointerEvent) {
  @pointers.cancel(event)
  world.let_go()
}

pub fn turn_wheel(event: PointerEvent) {
  event.prevent_default()
  move_camera(gestures.wheel(event, always_zooms: true), event)
}

fn move_camera(motion: Motion, event: PointerEvent) {
  shift = in_sea_units(motion.dx, motion.dy, event)
  about = world.window().top_left + in_sea_units(motion.x, motion.y, event) - shift
  world.pinch(about, F32(motion.scale), shift)
}

fn place_of(event: PointerEvent) -> Vec2 {
  world.window().top_left + in_sea_units(event.x, event.y, event)
}

fn in_sea_units(x: F64, y: F64, event: PointerEvent) -> Vec2 {
  vec2(F32(x / max(event.width, 1.0)), F32(y / max(event.height, 1.0))) * world.window().size
}
