// What the mouse and fingers do on the canvas.
import shading { Vec2, vec2 }
import ./world

pub var is_over_stone = false

pub fn press(event: PointerEvent) {
  if event.button == 0 { world.grab(place_of(event)) }
}

pub fn move(event: PointerEvent) {
  @is_over_stone = world.sea.raft.stone_at(place_of(event)) is not none
  world.drag(place_of(event))
}

fn place_of(event: PointerEvent) -> Vec2 {
  world.window().top_left + in_sea_units(event.x, event.y, event)
}

fn in_sea_units(x: F64, y: F64, event: PointerEvent) -> Vec2 {
  vec2(F32(x / max(event.width, 1.0)), F32(y / max(event.height, 1.0))) * world.window().size
}
