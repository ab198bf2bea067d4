// All of the stones that are afloat, and the viewer's hold on one of them.
import shading { Vec2, vec2 }
import ./current { Current }
import ./stone { Berth, Stone }

// A finger that just misses a stone still takes hold of it.
pub const grab_margin: F32 = 1.5

// Stones keep this much water between them.
const cushion: F32 = 0.5
const most_rounds_of_bumps = 30

// Stones that press into that water by less than this aren't touching.
const slack: F32 = 0.01

// `handle` is the point that's held, in the stone's frame, and `target` is where the pointer is.
data Grip { stone: Size, handle: Vec2, target: Vec2 }

pub type Raft { pub stones: List<Stone> = [], grip: Grip? = none }

pub fn Raft.new() -> Raft { Raft {} }

// A stone on the surface comes before one that's rising under it, and one that hasn't begun to rise
// is out of sight.
pub fn Raft.stone_at(self, at: Vec2) -> read Stone? {
  nearest = try @stones.min_by(stone => (not stone.covers(at), stone.depth == 1, stone.outside(at)))
  if nearest.depth < 1 and nearest.outside(at) < grab_margin { nearest } else { none }
}

pub fn Raft.stone(self, id: Size) -> edit Stone? {
  @stones[try @stones.find_where(stone => stone.id == id)]
}

// The id of the stone that the viewer is holding.
pub fn Raft.held(self) -> Size? { @grip?.stone }

// From the moment that the viewer takes hold of a stone, it isn't leaving.
pub spec fn held_stone_stays(raft: Raft) -> Bool {
  every stone in raft.stones { stone.id != raft.held() or not stone.is_leaving }
}

pub fn Raft.grab(edit self, at: Vec2) {
  @grip =
    @stone_at(at).map(stone => Grip { stone: stone.id, handle: stone.from_sea(at), target: at })

  // This can't wait for the next tick, since the viewer may have let go by then.
  for edit stone in @stones {
    if @grip is some(grip) and grip.stone == stone.id { stone.keep() }
  }
}

pub fn Raft.drag(edit self, to: Vec2) {
  if edit @grip is some(grip) { grip.target = to }
}

pub fn Raft.let_go(edit self) { @grip = none }

// No two stones on the surface touch. One that's still rising may pass under another.
pub spec fn are_apart(stones: [Stone]) -> Bool {
  every a in stones {
    every b in stones {
      a.id == b.id or a.depth > 0 or b.depth > 0 or are_clear(a.berth(), b.berth())
    }
  }
}

spec fn are_clear(a: Berth, b: Berth) -> Bool { overlap(a, b) < slack or overlap(b, a) < slack }

// They may have moved, but none has come, gone or changed its shape.
pub spec fn are_the_same(before: [Stone], after: [Stone]) -> Bool {
  after.size == before.size and every index, was in before { is_the_same(was, after[index]) }
}

// It hasn't sunk either, which would let it pass under the others, or lost any of its time afloat.
pub spec fn is_the_same(was: Stone, now: Stone) -> Bool {
  now.id == was.id
    and identical(now.pumice, was.pumice)
    and now.afloat_until >= was.afloat_until
    and if now.depth > 0 { was.depth > 0 }
}

pub fn Raft.step(edit self, current: Current, most_rounds: Size = most_rounds_of_bumps) {
  claim if are_apart(old @stones) { are_apart(@stones) }
  claim are_the_same(old @stones, @stones)

  berths = @stones.map(stone => stone.berth())
  for edit stone in @stones {
    if @grip is some(grip) and grip.stone == stone.id { stone.pull(grip.handle, grip.target) }
    stone.float(current)
    stone.wash()
  }

  // Parting two stones may push one of them into a third.
  for _ in 0..most_rounds {
    invariant are_the_same(old @stones, @stones)

    if not @bump_all() { return }
  }

  // The stones are jammed, so they stop where they were last known to be apart.
  for index, edit stone in @stones {
    invariant are_the_same(old @stones, @stones)
    invariant every done in 0..index {
      @stones[done].depth > 0 or identical(@stones[done].berth(), berths[done])
    }

    stone.stop_at(berths[index])
  }
}

// Returns whether any stones were touching.
fn Raft.bump_all(edit self) -> Bool {
  claim result or are_apart(@stones)
  claim are_the_same(old @stones, @stones)

  var any_touched = false
  for second in 0..@stones.size {
    invariant are_the_same(old @stones, @stones)
    invariant any_touched or every later in 0..second { is_clear_of_first(later, @stones, later) }

    for first in 0..second {
      invariant are_the_same(old @stones, @stones)
      invariant any_touched or every later in 0..second { is_clear_of_first(later, @stones, later) }
      invariant any_touched or is_clear_of_first(first, @stones, second)

      if @bump(first, second) { any_touched = true }
    }
  }

  any_touched
}

spec fn is_clear_of_first(count: Int, stones: [Stone], index: Int) -> Bool {
  require 0 <= count <= index < stones.size

  every other in 0..count {
    overlap(stones[other].berth(), stones[index].berth()) < slack
  }
}

// Parts two stones if they touch, and returns whether they did. The smaller one gives way more.
fn Raft.bump(edit self, first: Int, second: Int) -> Bool {
  require 0 <= first < second < @stones.size
  claim result
    or (identical(self, old self)
      and overlap(@stones[first].berth(), @stones[second].berth()) < slack)
  claim are_the_same(old @stones, @stones)

  a = @stones[first]
  b = @stones[second]
  too_close_by = overlap(a.berth(), b.berth())
  if too_close_by < slack { return false }

  apart = bearing(a.at, b.at)
  closing = max((a.velocity - b.velocity).dot(apart), 0)
  (shift, kick) = (apart * too_close_by, apart * (closing * 1.3))
  share = a.pumice.radius / (a.pumice.radius + b.pumice.radius)
  @stones[first].at -= shift * (1 - share)
  @stones[first].velocity -= kick * (1 - share)
  @stones[second].at += shift * share
  @stones[second].velocity += kick * share
  true
}

// How far two stones would have to part, along the line between them, to have their cushion.
fn overlap(a: Berth, b: Berth) -> F32 {
  apart = bearing(a.at, b.at)
  a.reach(apart) + b.reach(apart * -1) + cushion - (b.at - a.at).length()
}

fn bearing(from: Vec2, to: Vec2) -> Vec2 { (to - from).normalize() else vec2(1, 0) }
