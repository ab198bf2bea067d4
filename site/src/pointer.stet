// What the mouse and fingers do on the canvas. One that's on a stone drags it. Otherwise they pan
// and zoom, and a tap picks someone to follow.
import shading { Vec2, vec2 }
import extra/gestures { Motion }
import ./presses
import ./world

pub var is_over_stone = false
var pointers = gestures.Pointers.new()

// Whoever was under the press when it began, who may have swum on by the time that it ends.
var aimed_at: Int? = none

// Where the second half of a double began. It does nothing unless it's dragged away.
var held_back: Vec2? = none

pub fn press(event: PointerEvent) {
  if event.button != 0 { return }
  @pointers.press(event)
  @aimed_at = world.whoever_is_at(place_of(event))
  @held_back = none
  if @pointers.count() > 1 { return world.let_go() }
  if presses.makes_a_double(event) {
    @held_back = place_of(event)
  } else {
    world.grab(place_of(event))
  }
}

pub fn move(event: PointerEvent) {
  @is_over_stone = world.sea.raft.stone_at(place_of(event)) is not none
  motion = @pointers.move(event) else return
  if @held_back is not none and presses.is_near_last_tap(event) { return }
  if @held_back.take() is some(start) { world.grab(start) }
  presses.turn_into_drag()
  if world.is_holding { world.drag(place_of(event)) } else { move_camera(motion, event) }
}

pub fn lift(event: PointerEvent) {
  if @pointers.lift(event) and @held_back is none { world.pick(@aimed_at) }
  world.let_go()
}

pub fn cancel(event: PointerEvent) {
  @pointers.cancel(event)
  world.let_go()
}

pub fn turn_wheel(event: PointerEvent) {
  event.prevent_default()
  move_camera(gestures.wheel(event, always_zooms: true), event)
}

fn move_camera(motion: Motion, event: PointerEvent) {
  shift = in_sea_units(motion.dx, motion.dy, event)
  about = world.window().top_left + in_sea_units(motion.x, motion.y, event) - shift
  world.pinch(about, F32(motion.scale), shift)
}

fn place_of(event: PointerEvent) -> Vec2 {
  world.window().top_left + in_sea_units(event.x, event.y, event)
}

fn in_sea_units(x: F64, y: F64, event: PointerEvent) -> Vec2 {
  vec2(F32(x / max(event.width, 1.0)), F32(y / max(event.height, 1.0))) * world.window().size
}
