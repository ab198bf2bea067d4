// Ways for tests to stage a sea. They're here because only this file may reach into one. The tests
// themselves are beside their subjects.
import shading { direction }
import ../rules/larva { Walk }
import ../rules/reserve { Reserve }
import ./pumice { spot_at }

// ## Ready-made seas

// The first three stones are finished, so the first of them is about to set off.
pub fn with_three_finished(aspect: F32 = 1.6) -> Sea {
  var sea = Sea(1, aspect)
  for index in 0..3 { fill(edit sea, index, 90 - index * 10) }
  sea
}

// Every stone is full, and none is finished.
pub fn with_four_full() -> Sea {
  var sea = Sea(1, 1.6)
  for index in 0..4 { fill(edit sea, index, 0) }
  sea
}

// Once the first stone has sailed on, no stone's position in the raft is its id.
pub fn after_a_departure() -> Sea {
  var sea = Sea(1, 1.6)
  send_off(edit sea, 0)
  for _ in 0..3 { sea.raise_stone() }
  while sea.raft.stone(0) is not none { sea.step() }
  expect sea.raft.stones.map(stone => stone.id) == [1, 2, 3, 4, 5, 6]
  sea
}

// ## Time

pub fn run_for(edit sea: Sea, seconds: Int) {
  for _ in 0..seconds * tick.per_second { sea.step() }
}

// Sets the clock, and moves nothing.
pub fn skip_to(edit sea: Sea, ticks: Int) { sea.ticks = ticks }

// Only the larvae's part of a step.
pub fn move_larvae(edit sea: Sea) {
  searching.move_all(edit sea.population, edit sea.raft, sea.current, edit sea.dice)
}

// ## Stones

pub fn turn_stone(edit sea: Sea, index: Size, facing: Vec2) {
  sea.raft.stones[index].facing = facing
}

// A shortcut for tests that aren't about why a stone leaves.
pub fn send_off(edit sea: Sea, index: Size) { sea.raft.stones[index].is_leaving = true }

// Four more stones begin to rise. There's only room for them once two others are leaving.
pub fn crowd(edit sea: Sea) {
  for index in 0..2 { send_off(edit sea, index) }
  for _ in 0..4 { sea.raise_stone() }
  expect sea.raft.stones.size == 8
}

pub fn add_deep_stone(edit sea: Sea, at: Vec2, radius: F32) { sea.add_stone(at, radius, 1) }

// Nobody can land on the stones that are here now.
pub fn bar_landings(edit sea: Sea) {
  for edit stone in sea.raft.stones { stone.landings = -1e6 }
}

// ## Larvae

pub fn walkers(sea: Sea) -> List<Int> {
  sea.population.larvae.filter((_, larva) => larva.is_exploring()).keys()
}

pub fn visitors(sea: Sea, stone: Size) -> Int {
  sea.population.larvae.count((_, larva) => larva.is_on(stone))
}

pub fn release(edit sea: Sea, larva: Larva) -> Int { sea.population.release(larva) }

pub fn lose(edit sea: Sea, id: Int) { sea.population.lose(id) }

pub fn add_drifter(edit sea: Sea, at: Vec2, depth: F32 = 0.0, heading: Vec2 = vec2(1, 0)) -> Int {
  sea.population.release(clouds.new_larva(Swim { at, heading, depth }, edit sea.dice))
}

// ## Barnacles

// The walker settles at once, by its own choice.
pub fn add_settler(edit sea: Sea, walker: Larva) {
  id = sea.population.release(walker)
  expect sea.population.settle(id, sea.ticks)
}

// Fills a stone with barnacles, as if it had been full for this long.
pub fn fill(edit sea: Sea, index: Size, seconds: Int) {
  stone = copy sea.raft.stones[index]
  for k in 0..19 * 19 {
    settle_at(edit sea, stone, vec2(F32(k % 19 - 9), F32(k / 19 - 9)) * 2.1)
  }

  for _ in 0..60 { growing.grow_all(edit sea.population, stone) }
  sea.raft.stones[index].ticks_full = seconds * tick.per_second
}

// Larvae that would take anything try each spot, from the stone's edge inward.
pub fn cover_edge(edit sea: Sea, stone: Stone) {
  for inland in 0..12 {
    for k in 0..126 {
      outward = direction(F32(k) * 0.05)
      settle_at(edit sea, stone, outward * (stone.pumice.rim(outward) - F32(inland) * 0.1))
    }
  }
}

// A larva that would take anything settles here, if there's room.
fn settle_at(edit sea: Sea, stone: Stone, point: Vec2) {
  spot = spot_at(point)
  appraisal = exploring.judge(0, spot, stone, sea.population.colonies[stone.id])
  if not appraisal.found_room() { return }
  add_settler(edit sea, Larva {
    reserve: Reserve(6000, 0),
    activity: :exploring(Walk { stone: stone.id, from: spot, spot, appraisal }),
  })
}
