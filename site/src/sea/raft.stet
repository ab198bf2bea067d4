// All of the stones that are afloat, and the viewer's hold on one of them.
import shading { Vec2, vec2 }
import ./current { Current }
import ./stone { Stone }

// A finger that just misses a stone still takes hold of it.
const grab_margin: F32 = 1.5

// Stones keep this much water between them.
const cushion: F32 = 0.5
const most_rounds_of_bumps = 30

// `handle` is the point that's held, in the stone's frame, and `target` is where the pointer is.
data Grip { stone: Size, handle: Vec2, target: Vec2 }

pub type Raft { pub stones: List<Stone> = [], grip: Grip? = none }

pub fn Raft.new() -> Raft { Raft {} }

pub fn Raft.stone_at(self, at: Vec2) -> read Stone? {
  nearest = try @stones.min_by(stone => stone.outside(at))
  if nearest.outside(at) < grab_margin { nearest } else { none }
}

pub fn Raft.stone(self, id: Size) -> edit Stone? {
  @stones[try @stones.find_where(stone => stone.id == id)]
}

// The id of the stone that the viewer is holding.
pub fn Raft.held(self) -> Size? { @grip?.stone }

pub fn Raft.grab(edit self, at: Vec2) {
  @grip =
    @stone_at(at).map(stone => Grip { stone: stone.id, handle: stone.from_sea(at), target: at })
}

pub fn Raft.drag(edit self, to: Vec2) {
  if edit @grip is some(grip) { grip.target = to }
}

pub fn Raft.let_go(edit self) { @grip = none }

pub fn Raft.step(edit self, current: Current) {
  for edit stone in @stones {
    if @grip is some(grip) and grip.stone == stone.id { stone.pull(grip.handle, grip.target) }
    stone.float(current)
    stone.wash()
  }

  // Parting two stones may push one of them into a third.
  for _ in 0..most_rounds_of_bumps {
    if not @bump_all() { break }
  }
}

// Returns whether any stones were touching.
fn Raft.bump_all(edit self) -> Bool {
  var any_touched = false
  for second in 0..@stones.size {
    for first in 0..second {
      if @bump(first, second) { any_touched = true }
    }
  }

  any_touched
}

// Parts two stones if they touch, and returns whether they did. The smaller one gives way more.
fn Raft.bump(edit self, first: Int, second: Int) -> Bool {
  a = @stones[first]
  b = @stones[second]
  apart = (b.at - a.at).normalize() else vec2(1, 0)
  overlap = a.reach(apart) + b.reach(apart * -1) + cushion - (b.at - a.at).length()
  if overlap < 0.01 { return false }

  closing = max((a.velocity - b.velocity).dot(apart), 0)
  (shift, kick) = (apart * overlap, apart * (closing * 1.3))
  share = a.pumice.radius / (a.pumice.radius + b.pumice.radius)
  @stones[first].at -= shift * (1 - share)
  @stones[first].velocity -= kick * (1 - share)
  @stones[second].at += shift * share
  @stones[second].velocity += kick * share
  true
}
