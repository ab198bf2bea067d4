import shading { direction }
import ../rules/colony { Barnacle }
import ../rules/larva { Walk }
import ../rules/reserve { Reserve }
import ../testing/measuring { expect_shells_inside_edges }
import ./geometry { is_within }
import ./pumice { from_grains, point_of, spot_at }

pub fn run_for(edit sea: Sea, seconds: Int) {
  for _ in 0..seconds * tick.per_second { sea.step() }
}

pub fn turn_stone(edit sea: Sea, index: Size, facing: Vec2) {
  sea.raft.stones[index].facing = facing
}

pub fn add_drifter(edit sea: Sea, at: Vec2, depth: F32 = 0.0) -> Int {
  sea.population.release(clouds.new_larva(Swim { at, heading: vec2(1, 0), depth }, edit sea.dice))
}

// Fills a stone with barnacles, as if it had been full for this long.
pub fn fill(edit sea: Sea, index: Size, seconds: Int) {
  stone = copy sea.raft.stones[index]
  for k in 0..19 * 19 {
    settle_at(edit sea, stone, vec2(F32(k % 19 - 9), F32(k / 19 - 9)) * 2.1)
  }

  for _ in 0..60 { growing.grow_all(edit sea.population, stone) }
  sea.raft.stones[index].ticks_full = seconds * tick.per_second
}

// Larvae that would take anything try each spot, from the stone's edge inward.
pub fn cover_edge(edit sea: Sea, stone: Stone) {
  for inland in 0..12 {
    for k in 0..126 {
      outward = direction(F32(k) * 0.05)
      settle_at(edit sea, stone, outward * (stone.pumice.rim(outward) - F32(inland) * 0.1))
    }
  }
}

// A larva that would take anything settles here, if there's room.
fn settle_at(edit sea: Sea, stone: Stone, point: Vec2) {
  spot = spot_at(point)
  appraisal = exploring.judge(0, spot, stone, sea.population.colonies[stone.id])
  if not appraisal.found_room() { return }
  id = sea.population.release(Larva {
    reserve: Reserve(6000, 0),
    activity: :exploring(Walk { stone: stone.id, from: spot, spot, appraisal }),
  })

  expect sea.population.settle(id, sea.ticks)
}

// The first three stones are finished, so the first of them is about to set off.
pub fn with_three_finished(aspect: F32 = 1.6) -> Sea {
  var sea = Sea(1, aspect)
  for index in 0..3 { fill(edit sea, index, 90 - index * 10) }
  sea
}

// Every stone is full, and none is finished.
pub fn with_four_full() -> Sea {
  var sea = Sea(1, 1.6)
  for index in 0..4 { fill(edit sea, index, 0) }
  sea
}

// A shortcut for tests that aren't about why a stone leaves.
pub fn send_off(edit sea: Sea, index: Size) { sea.raft.stones[index].is_leaving = true }

// Four more stones begin to rise. There's only room for them once two others are leaving.
pub fn crowd(edit sea: Sea) {
  for index in 0..2 { send_off(edit sea, index) }
  for _ in 0..4 { sea.raise_stone() }
  expect sea.raft.stones.size == 8
}

// Once the first stone has sailed on, no stone's position in the raft is its id.
pub fn after_a_departure() -> Sea {
  var sea = Sea(1, 1.6)
  send_off(edit sea, 0)
  for _ in 0..3 { sea.raise_stone() }
  while sea.raft.stone(0) is not none { sea.step() }
  expect sea.raft.stones.map(stone => stone.id) == [1, 2, 3, 4, 5, 6]
  sea
}

pub fn walkers(sea: Sea) -> List<Int> {
  sea.population.larvae.filter((_, larva) => larva.is_exploring()).keys()
}

pub fn visitors(sea: Sea, stone: Size) -> Int {
  sea.population.larvae.count((_, larva) => larva.is_on(stone))
}

test "larvae stay in view, and are lost when their energy runs out" {
  set_time_limit(2m)
  var sea = Sea(1, 1.6)
  sea.ticks = 43 * tick.per_second                             // The manta has just left.
  for edit stone in sea.raft.stones { stone.landings = -1e6 }  // Nobody can land.
  for id in sea.population.larvae.filter((_, larva) => larva.is_exploring()).keys() {
    sea.population.lose(id)
  }

  doomed = sea.population.census().lost
    + sea.population.larvae.count((_, larva) => larva.reserve.energy <= 70 * 60)
  first = sea.population.census().released
  run_for(edit sea, 70)
  expect sea.population.census().lost == doomed
  in_view = sea.population.larvae.count(
    (_, larva) => larva.activity is :drifting(swim)
      and swim.at.x.abs() < 80
      and swim.at.y.abs() < 50
  )
  expect in_view > sea.population.census().drifting * 9 / 10

  run_for(edit sea, 30)
  expect sea.population.larvae.all((id, _) => id >= first)
}

test "the manta feeds as it crosses the sea, on larvae that are just ahead of its middle" {
  set_time_limit(2m)
  var sea = Sea(1, 1.6), eaten = 0
  sea.ticks = 14 * tick.per_second  // It's about to arrive.
  for _ in 0..22 * tick.per_second {
    before = copy sea.population.larvae
    sea.step()
    for id, larva in before {
      :drifting(swim) = larva.activity else continue
      if larva.reserve.energy == 1 or sea.population.larvae.has(id) { continue }
      ray = sea.visitor else panic("a larva was lost with energy to spare")
      expect is_within(3.5, swim.at, ray.at + ray.heading * 8.8)
      eaten += 1
    }
  }

  expect eaten > 0
}

test "the water holds only so many larvae" {
  var sea = Sea(1, 1.6)
  for _ in 0..20 { sea.release_cloud(Vec2.zero()) }
  expect sea.population.larvae.size == 3600
}

test "hatchlings fill the water that's left, and the rest aren't released" {
  set_time_limit(2m)
  var sea = Sea(1, 1.6), hatched = 0
  sea.ticks = 56 * tick.per_second - 1  // Night is about to fall.
  for _ in 0..5 { sea.release_cloud(Vec2.zero()) }
  expect sea.population.larvae.size == 3600
  for id in sea.population.larvae.keys()[..25] { sea.population.lose(id) }

  // With room for them, over 150 would hatch in this time.
  for _ in 0..5 * tick.per_second {
    so_far = sea.population.census().released
    sea.step()
    hatched += sea.population.census().released - so_far
    expect sea.population.larvae.size <= 3600
  }

  expect 25 <= hatched < 150
}

fn mean_score(barnacles: [Barnacle]) -> Int {
  barnacles.sum(barnacle => barnacle.appraisal.score()) / barnacles.size
}

test "those that settle early get better spots than those that settle late" {
  set_time_limit(2m)
  var sea = Sea(1, 1.6)
  run_for(edit sea, 120)

  // The founders are left out, since they were given lower standards.
  all = sea.population.colonies
    .flat_map(colony => colony.barnacles)
    .filter(barnacle => barnacle.settled_at > 0)
  early = all.filter(barnacle => barnacle.reserve.energy > 3600)
  late = all.filter(barnacle => barnacle.reserve.energy < 1800)
  expect early.size > 30 and late.size > 30
  expect mean_score(early) > mean_score(late) + 15
}

test "shells grow, the early ones most, and none hangs over the edge" {
  set_time_limit(2m)
  var sea = Sea(each(1, 2, 3), 1.6)
  run_for(edit sea, 90)
  expect_shells_inside_edges(sea)
  for home in sea.population.colonies {
    expect home.barnacles.all(barnacle => barnacle.radius <= 80 or barnacle.reserve.energy > 1200)
  }

  expect sea.population.colonies[2].barnacles.any(barnacle => barnacle.radius > 100)
}

// Pulls a stone along a straight line for two seconds.
fn sweep(edit sea: Sea, stone: Size, to: Vec2) {
  from = sea.raft.stones[stone].at
  sea.grab(from)
  for k in 1..=120 {
    sea.drag(from.mix(to, F32(k) / 120))
    sea.step()
  }

  sea.let_go()
}

test "a stone that's dragged through a cloud picks up larvae, and leaves a wake that dies away" {
  var dragged = Sea(1, 1.6), untouched = Sea(1, 1.6)
  cloud = clouds.hearts(dragged.current)[3]
  sweep(edit dragged, 0, cloud)
  sweep(edit dragged, 0, Vec2.zero())
  run_for(edit untouched, 4)
  expect visitors(dragged, 0) > visitors(untouched, 0) + 15
  expect dragged.wake.bubbles.size > 100
  expect dragged.current.flow(cloud) != dragged.current.drift(cloud)

  run_for(edit dragged, 15)
  expect dragged.wake.bubbles.is_empty()
  expect dragged.current.flow(cloud) == dragged.current.drift(cloud)
}

test "at nightfall, fresh larvae hatch over the first stone, and count as released" {
  set_time_limit(2m)
  var sea = Sea(1, 1.6)
  run_for(edit sea, 55)
  by_dusk = sea.population.census().released
  for _ in 0..5 * tick.per_second {
    so_far = sea.population.census().released
    sea.step()
    for id, larva in sea.population.larvae {
      if id >= so_far { expect sea.raft.stones[0].outside(sea.pose(larva).0) < 0 }
    }
  }

  expect sea.population.census().released > by_dusk + 150
}

test "nobody lands on a stone that's still deep under water" {
  var sea = Sea(1, 1.6)
  sea.add_stone(vec2(-40, 35), 12, 1)
  rising = copy sea.raft.stones[4]
  for k in 0..60 {
    outward = direction(F32(k) * 0.1)
    swim = Swim { at: rising.to_sea(outward * rising.pumice.rim(outward)), heading: outward }
    sea.population.release(clouds.new_larva(swim, edit sea.dice))
  }

  // A step moves the larvae straight after it has raised a stone.
  searching.move_all(edit sea.population, edit sea.raft, sea.current, edit sea.dice)
  expect visitors(sea, 4) == 0
}

test "after a stone has sailed on, each of the others still has its own colony" {
  set_time_limit(2m)
  var sea = after_a_departure(), hatched = 0
  gone = copy sea.population.colonies[0]
  while sea.ticks < 84 * tick.per_second {
    so_far = sea.population.census().released
    sea.step()

    // A walker never thinks that there's room on top of a shell that was there when it looked.
    for _, larva in sea.population.larvae {
      :exploring(walk) = larva.activity else continue
      if walk.ticks == 0 or walk.ticks % 24 != 0 or not walk.appraisal.found_room() { continue }
      expect sea.population.colonies[walk.stone].barnacles.all(
        one => one.settled_at == sea.ticks or not walk.spot.is_within(one.radius, one.spot)
      )
    }

    if not day.is_hatching_time(sea.ticks) { continue }
    for id in so_far..sea.population.census().released {
      expect is_over_a_parent(sea.pose(sea.population.larvae[id]).0, sea)
      hatched += 1
    }
  }

  expect hatched > 50 and sea.population.colonies[0] == gone
  expect_shells_inside_edges(sea)
  for stone in sea.raft.stones {
    expect sea.population.colonies[stone.id].barnacles.any(barnacle => barnacle.radius > 55)
  }
}

fn is_over_a_parent(at: Vec2, sea: Sea) -> Bool {
  stone = sea.raft.stone_at(at) else return false
  home = sea.population.colonies[stone.id]
  home.barnacles.any(
    parent => is_within(0.5, at, stone.to_sea(point_of(parent.spot)))
      and home.count_mates(parent.spot, parent.radius) > 0
  )
}

// The window can be resized while the page is paused.
test "the manta stays where it is until the next tick, whatever shape the sea takes" {
  var sea = Sea(1, 1.6)
  sea.ticks = 21 * tick.per_second
  sea.step()
  ray = sea.visitor else panic("the manta is away")
  sea.reshape(4)
  expect sea.visitor == ray
}

// ## Telling a larva to stick

test "a walker sticks just when no shell is in the way, and nobody else is changed" {
  set_time_limit(4m)
  var sea = Sea(1, 1.6), refused = 0, taken_since = 0
  for _ in 0..60 {
    run_for(edit sea, 1)
    for id in walkers(sea) {
      larva = sea.population.larvae[id]
      :exploring(walk) = larva.activity else panic("it isn't walking")
      is_clear = sea.population.colonies[walk.stone].barnacles.all(
        one => (one.spot.x - walk.spot.x).pow(2) + (one.spot.y - walk.spot.y).pow(2)
          >= (one.radius + 42).pow(2)
      )

      var told = copy sea
      told.toggle_pause()
      expect told.population.can_stick(id) == is_clear and told.stick(id) == is_clear
      expect told.is_paused == not is_clear
      if is_clear {
        expect told.population.larvae == sea.population.larvae.filter((other, _) => other != id)
        expect told.population.colonies[walk.stone].barnacles.last() == Barnacle {
          id,
          spot: walk.spot,
          reserve: larva.reserve,
          appraisal: walk.appraisal,
          settled_at: sea.ticks,
          was_told: true,
        }
      } else {
        expect told.population == sea.population
        refused += 1
        if walk.appraisal.found_room() { taken_since += 1 }
      }
    }
  }

  expect refused > taken_since > 0
}

test "barnacles that were told to stick grow and breed just as if they had chosen" {
  set_time_limit(2m)
  var told = Sea(1, 1.6), willing = Sea(1, 1.6)
  for x in [0, 200] {
    spot = spot_at(vec2(F32(x) / 100, 0))
    appraisal = exploring.judge(0, spot, told.raft.stones[3], told.population.colonies[3])
    walker = Larva {
      reserve: Reserve(5000, 0),
      activity: :exploring(Walk { stone: 3, from: spot, spot, appraisal }),
    }

    expect told.stick(told.population.release(walker))
    expect willing.population.settle(willing.population.release(walker), 0)
  }

  run_for(edit told, 85)  // The fourth stone has had its turn to hatch by then.
  run_for(edit willing, 85)
  expect told.population.larvae == willing.population.larvae
  for index in 0..2 {
    barnacle = told.population.colonies[3].barnacles[index]
    expect barnacle
      == Barnacle { ..willing.population.colonies[3].barnacles[index], was_told: true }
    expect barnacle.radius > 80
  }
}
