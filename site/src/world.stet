// The page's one sea, and what the viewer can do to it.
import shading { Camera2d, Vec2 }
import ./rules/population { Census }
import ./sea/sea { Sea }

// The GPU keeps nothing from frame to frame, so the sea survives losing it.
pub var sea = Sea(1, 1.6)

pub live census: Census = @sea.population.census()

pub fn reshape(aspect: F32) { @sea.reshape(aspect) }

pub fn step() { @sea.step() }

// The part of the sea that the window shows.
pub fn window() -> Camera2d {
  Camera2d { top_left: @sea.current.extent * -1, size: @sea.current.extent * 2 }
}

pub fn grab(at: Vec2) { @sea.raft.grab(at) }

pub fn drag(to: Vec2) { @sea.raft.drag(to) }

pub fn let_go() { @sea.raft.let_go() }
