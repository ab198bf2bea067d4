// The page's one sea, the viewer's window on it, and what the viewer can do to them.
import shading { Camera2d, Vec2 }
import ./camera { Camera }
import ./rules/population { Census }
import ./sea/sea { Sea }

// The GPU keeps nothing from frame to frame, so the sea survives losing it.
pub var sea = Sea(1, 1.6)
pub var lens = Camera()
pub var is_paused = false

pub live census: Census = @sea.population.census()
pub live is_holding: Bool = @sea.raft.held() is not none

// The sea is laid out afresh for the window's shape, unless it has already begun.
pub fn reshape(aspect: F32) {
  if @sea.ticks == 0 { @sea = Sea(1, aspect) } else { @sea.reshape(aspect) }
}

pub fn step() {
  if not @is_paused { @sea.step() }
  @lens.glide(none, @sea.current.extent)
}

pub fn toggle_pause() { @is_paused = not @is_paused }

// ## Looking

// The part of the sea that the window shows.
pub fn window() -> Camera2d { @lens.window(@sea.current.extent) }

pub fn pinch(about: Vec2, factor: F32, shift: Vec2) {
  @lens.pinch(about, factor, shift, @sea.current.extent)
}

pub fn zoom_by(factor: F32) { @lens.zoom_to(@lens.wanted_zoom * factor) }

// ## Meddling

pub fn grab(at: Vec2) { @sea.raft.grab(at) }

pub fn drag(to: Vec2) { @sea.raft.drag(to) }

pub fn let_go() { @sea.raft.let_go() }

pub fn release_cloud() { @sea.release_cloud_in_open_water() }

pub fn raise_stone() { @sea.raise_stone() }
