import shading { direction }
import ../rules/colony { Barnacle }
import ../rules/larva { Walk }
import ../rules/reserve { Reserve }
import ./geometry { is_within }
import ./pumice { from_grains, point_of, spot_at }

pub fn run_for(edit sea: Sea, seconds: Int) {
  for _ in 0..seconds * tick.per_second { sea.step() }
}

pub fn turn_stone(edit sea: Sea, index: Size, facing: Vec2) {
  sea.raft.stones[index].facing = facing
}

pub fn add_drifter(edit sea: Sea, at: Vec2, depth: F32 = 0.0) -> Int {
  sea.population.release(clouds.new_larva(Swim { at, heading: vec2(1, 0), depth }, edit sea.dice))
}

// Fills a stone with barnacles, as if it had been full for this long.
pub fn fill(edit sea: Sea, index: Size, seconds: Int) {
  stone = copy sea.raft.stones[index]
  for k in 0..19 * 19 {
    settle_at(edit sea, stone, vec2(F32(k % 19 - 9), F32(k / 19 - 9)) * 2.1)
  }

  for _ in 0..60 { growing.grow_all(edit sea.population, stone) }
  sea.raft.stones[index].ticks_full = seconds * tick.per_second
}

// A larva that would take anything settles here, if there's room.
fn settle_at(edit sea: Sea, stone: Stone, point: Vec2) {
  spot = spot_at(point)
  appraisal = exploring.judge(0, spot, stone, sea.population.colonies[stone.id])
  if not appraisal.found_room() { return }
  id = sea.population.release(Larva {
    reserve: Reserve(6000, 0),
    activity: :exploring(Walk { stone: stone.id, from: spot, spot, appraisal }),
  })

  expect sea.population.settle(id, sea.ticks)
}

// The first three stones are finished, so the first of them is about to set off.
pub fn with_three_finished(aspect: F32 = 1.6) -> Sea {
  var sea = Sea(1, aspect)
  for index in 0..3 { fill(edit sea, index, 90 - index * 10) }
  sea
}

// Every stone is full, and none is finished.
pub fn with_four_full() -> Sea {
  var sea = Sea(1, 1.6)
  for index in 0..4 { fill(edit sea, index, 0) }
  sea
}

// A shortcut for tests that aren't about why a stone leaves.
pub fn send_off(edit sea: Sea, index: Size) { sea.raft.stones[index].is_leaving = true }

// Four more stones begin to rise. There's only room for them once two others are leaving.
pub fn crowd(edit sea: Sea) {
  for index in 0..2 { send_off(edit sea, index) }
  for _ in 0..4 { sea.raise_stone() }
  expect sea.raft.stones.size == 8
}

// Once the first stone has sailed on, no stone's position in the raft is its id.
pub fn after_a_departure() -> Sea {
  var sea = Sea(1, 1.6)
  send_off(edit sea, 0)
  for _ in 0..3 { sea.raise_stone() }
  while sea.raft.stone(0) is not none { sea.step() }
  expect sea.raft.stones.map(stone => stone.id) == [1, 2, 3, 4, 5, 6]
  sea
}

test "larvae stay in view, and are lost when their energy runs out" {
  set_time_limit(2m)
  var sea = Sea(1, 1.6)
  sea.ticks = 43 * tick.per_second                             // The manta has just left.
  for edit stone in sea.raft.stones { stone.landings = -1e6 }  // Nobody can land.
  for id in sea.population.larvae.filter((_, larva) => larva.is_exploring()).keys() {
    sea.population.lose(id)
  }

  doomed = sea.population.census().lost
    + sea.population.larvae.count((_, larva) => larva.reserve.energy <= 70 * 60)
  first = sea.population.census().released
  run_for(edit sea, 70)
  expect sea.population.census().lost == doomed
  in_view = sea.population.larvae.count(
    (_, larva) => larva.activity is :drifting(swim)
      and swim.at.x.abs() < 80
      and swim.at.y.abs() < 50
  )
  expect in_view > sea.population.census().drifting * 9 / 10

  run_for(edit sea, 30)
  expect sea.population.larvae.all((id, _) => id >= first)
}

test "the manta feeds as it crosses the sea, on larvae that are just ahead of its middle" {
  set_time_limit(2m)
  var sea = Sea(1, 1.6), eaten = 0
  sea.ticks = 14 * tick.per_second  // It's about to arrive.
  for _ in 0..22 * tick.per_second {
    before = copy sea.population.larvae
    sea.step()
    for id, larva in before {
      :drifting(swim) = larva.activity else continue
      if larva.reserve.energy == 1 or sea.population.larvae.has(id) { continue }
      ray = sea.visitor else panic("a larva was lost with energy to spare")
      expect is_within(3.5, swim.at, ray.at + ray.heading * 8.8)
      eaten += 1
    }
  }

  expect eaten > 0
}

test "the water holds only so many larvae" {
  var sea = Sea(1, 1.6)
  for _ in 0..20 { sea.release_cloud(Vec2.zero()) }
  expect sea.population.larvae.size == 3600
}

test "hatchlings fill the water that's left, and the rest aren't released" {
  set_time_limit(2m)
  var sea = Sea(1, 1.6), hatched = 0
  sea.ticks = 56 * tick.per_second - 1  // Night is about to fall.
  for _ in 0..5 { sea.release_cloud(Vec2.zero()) }
  expect sea.population.larvae.size == 3600
  for id in sea.population.larvae.keys()[..25] { sea.population.lose(id) }

  // With room for them, over 150 would hatch in this time.
  for _ in 0..5 * tick.per_second {
    so_far = sea.population.census().released
    sea.step()
    hatched += sea.population.census().released - so_far
    expect sea.population.larvae.size <= 3600
  }

  expect 25 <= hatched < 150
}

fn mean_score(barnacles: [Barnacle]) -> Int {
  barnacles.sum(barnacle => barnacle.appraisal.score()) / barnacles.size
}

test "those that settle early get better spots than those that settle late" {
  set_time_limit(2m)
  var sea = Sea(1, 1.6)
  run_for(edit sea, 120)

  // The founders are left out, since they were given lower standards.
  all = sea.population.colonies
    .flat_map(colony => colony.barnacles)
    .filter(barnacle => barnacle.settled_at > 0)
  early = all.filter(barnacle => barnacle.reserve.energy > 3600)
  late = all.filter(barnacle => barnacle.reserve.energy < 1800)
  expect early.size > 30 and late.size > 30
  expect mean_score(early) > mean_score(late) + 15
}

fn expect_shells_inside_edges(sea: Sea) {
  for stone in sea.raft.stones {
    for barnacle in sea.population.colonies[stone.id].barnacles {
      for k in 0..32 {
        rim = point_of(barnacle.spot) + direction(F32(k) * 0.2) * from_grains(barnacle.radius)
        expect stone.pumice.outside(rim) <= 0
      }
    }
  }
}

test "shells grow, the early ones most, and none hangs over the edge" {
  set_time_limit(2m)
  var sea = Sea(each(1, 2, 3), 1.6)
  run_for(edit sea, 90)
  expect_shells_inside_edges(sea)
  for home in sea.population.colonies {
    expect home.barnacles.all(barnacle => barnacle.radius <= 80 or barnacle.reserve.energy > 1200)
  }

  expect sea.population.colonies[2].barnacles.any(barnacle => barnacle.radius > 100)
}

// Pulls a stone along a straight line for two seconds.
fn sweep(edit sea: Sea, stone: Size, to: Vec2) {
  from = sea.raft.stones[stone].at
  sea.grab(from)
  for k in 1..=120 {
    sea.drag(from.mix(to, F32(k) / 120))
    sea.step()
  }

  sea.let_go()
}

fn visitors(sea: Sea, stone: Size) -> Int {
  sea.population.larvae.count((_, larva) => larva.is_on(stone))
}

test "a stone that's dragged through a cloud picks up larvae, and leaves a wake that dies away" {
  var dragged = Sea(1, 1.6), untouched = Sea(1, 1.6)
  cloud = clouds.hearts(dragged.current)[3]
  sweep(edit dragged, 0, cloud)
  sweep(edit dragged, 0, Vec2.zero())
  run_for(edit untouched, 4)
  expect visitors(dragged, 0) > visitors(untouched, 0) + 15
  expect dragged.wake.bubbles.size > 100
  expect dragged.current.flow(cloud) != dragged.current.drift(cloud)

  run_for(edit dragged, 15)
  expect dragged.wake.bubbles.is_empty()
  expect dragged.current.flow(cloud) == dragged.current.drift(cloud)
}

// One thing that a restless viewer might do, with a pointer that may be well outside the window.
fn meddle(edit sea: Sea, edit whim: Dice) {
  match whim.whole(0, 9) {
    0 => {
      // Few stones finish in so short a run, so one is helped on its way.
      free =
        sea.raft.stones.find_where(stone => not stone.is_leaving and stone.id != sea.raft.held())
      if voyages.count_staying(sea.raft) >= 6 and free is some(index) { send_off(edit sea, index) }

      sea.raise_stone()
    }
    1 => sea.release_cloud_in_open_water()
    2 => sea.reshape(whim.between(0.3, 2).powi(2))
    3 => sea.let_go()
    4 | 5 => sea.grab(sea.raft.stones[whim.whole(0, sea.raft.stones.size - 1)].at)
    else => sea.drag(whim.scatter(90))
  }
}

fn expect_rules_kept(before: Population, after: Population) {
  for id, was in before.larvae {
    now = after.larvae.get(id) else continue
    expect now.reserve.energy < was.reserve.energy
      and now.reserve.standard() <= was.reserve.standard()
  }

  for stone, colony in before.colonies {
    for index, was in colony.barnacles {
      now = after.colonies[stone].barnacles[index]
      expect Barnacle { ..now, radius: was.radius } == was
    }
  }

  census = after.census()
  expect census.drifting + census.exploring + census.settled + census.lost == census.released
}

// The proofs keep stones apart by an estimate of their edges. This measures the shells themselves,
// where they lie in the sea.
fn expect_shells_apart(sea: Sea) {
  shells = sea.raft.stones.flat_map(
    stone => sea.population.colonies[stone.id].barnacles.map(
      barnacle => (stone.to_sea(point_of(barnacle.spot)), from_grains(barnacle.radius))
    )
  )

  for index, (at, radius) in shells {
    expect shells[..index].all(
      ((other, its_radius)) => (at - other).length() > radius + its_radius - 0.001
    )
  }
}

// A stone's shells that could be near enough to touch those of another stone.
fn shells_facing(other: Stone, stone: Stone, sea: Sea) -> List<(Vec2, F32)> {
  (center, near) = (stone.from_sea(other.at), other.pumice.bound() + 2)
  sea.population.colonies[stone.id].barnacles
    .filter(barnacle => is_within(near, center, point_of(barnacle.spot)))
    .map(barnacle => (stone.to_sea(point_of(barnacle.spot)), from_grains(barnacle.radius)))
}

// This is quick enough for every tick. It returns how many pairs of shells it had to measure.
fn expect_no_clash_between_stones(sea: Sea) -> ignorable Int {
  var measured = 0
  for index, a in sea.raft.stones {
    // A stone that's rising may pass under the others, so it has to be bare.
    if a.depth > 0 {
      expect sea.population.colonies[a.id].barnacles.is_empty() and visitors(sea, a.id) == 0
    }

    for b in sea.raft.stones[..index] {
      if not is_within(a.pumice.bound() + b.pumice.bound(), a.at, b.at) { continue }
      theirs = shells_facing(a, b, sea)
      for (at, radius) in shells_facing(b, a, sea) {
        expect theirs.all(((other, its_radius)) => not is_within(radius + its_radius, at, other))
        measured += theirs.size
      }
    }
  }

  measured
}

test "the rules hold however the viewer meddles" {
  set_time_limit(4m)
  seed = each(1, 2, 3, 4, 18)
  var sea = Sea(seed, 1.6), whim = Dice(seed + 100)
  for _ in 0..300 {
    (before, logged) = (copy sea.population, logbook.Logbook.of(sea))
    meddle(edit sea, edit whim)
    for _ in 0..whim.whole(1, 50) {
      sea.step()
      expect_no_clash_between_stones(sea)
    }

    expect_rules_kept(before, sea.population)
    logbook.expect_kept_up(logged, before, sea)
    expect_shells_apart(sea)
    expect sea.population.larvae.all((_, larva) => sea.pose(larva).0.is_finite())
  }

  expect_shells_inside_edges(sea)
}

test "shells never meet while stones that are covered to their edges are ground together" {
  set_time_limit(4m)
  var sea = Sea(each(1, 2), 1.6), whim = Dice(7), measured = 0
  for _ in 0..2 { sea.raise_stone() }
  run_for(edit sea, 3)
  for stone in copy sea.raft.stones { cover_edge(edit sea, stone) }
  expect_shells_inside_edges(sea)

  // A stone is held by its edge, so that it spins, and is swung through the middle of another. A
  // narrow window presses them all together too.
  for _ in 0..30 {
    held = copy sea.raft.stones[whim.whole(0, sea.raft.stones.size - 1)]
    sea.reshape([F32(0.1), 1.6, 10][whim.whole(0, 2)])
    sea.grab(held.at + whim.direction() * held.pumice.radius * 0.75)
    sea.drag(held.at.mix(sea.raft.stones[whim.whole(0, sea.raft.stones.size - 1)].at, 4))
    for _ in 0..60 {
      sea.step()
      measured += expect_no_clash_between_stones(sea)
    }
  }

  expect measured > 50_000
}

// Larvae that would take anything try each spot, from the stone's edge inward.
fn cover_edge(edit sea: Sea, stone: Stone) {
  for inland in 0..12 {
    for k in 0..126 {
      outward = direction(F32(k) * 0.05)
      settle_at(edit sea, stone, outward * (stone.pumice.rim(outward) - F32(inland) * 0.1))
    }
  }
}

// The proof that stones stay apart has to start from somewhere.
test "the first stones begin apart, whatever the window's shape" {
  sea = Sea(1, each(0.05, 0.2, 0.35, 0.46, 0.75, 1, 1.6, 2.4, 4, 20))
  for index, a in sea.raft.stones {
    for b in sea.raft.stones[..index] {
      expect (a.at - b.at).length() > a.pumice.bound() + b.pumice.bound() + 0.5
    }
  }
}

test "at nightfall, fresh larvae hatch over the first stone, and count as released" {
  set_time_limit(2m)
  var sea = Sea(1, 1.6)
  run_for(edit sea, 55)
  by_dusk = sea.population.census().released
  for _ in 0..5 * tick.per_second {
    so_far = sea.population.census().released
    sea.step()
    for id, larva in sea.population.larvae {
      if id >= so_far { expect sea.raft.stones[0].outside(sea.pose(larva).0) < 0 }
    }
  }

  expect sea.population.census().released > by_dusk + 150
}

test "nobody lands on a stone that's still deep under water" {
  var sea = Sea(1, 1.6)
  sea.add_stone(vec2(-40, 35), 12, 1)
  rising = copy sea.raft.stones[4]
  for k in 0..60 {
    outward = direction(F32(k) * 0.1)
    swim = Swim { at: rising.to_sea(outward * rising.pumice.rim(outward)), heading: outward }
    sea.population.release(clouds.new_larva(swim, edit sea.dice))
  }

  // A step moves the larvae straight after it has raised a stone.
  searching.move_all(edit sea.population, edit sea.raft, sea.current, edit sea.dice)
  expect visitors(sea, 4) == 0
}

test "after a stone has sailed on, each of the others still has its own colony" {
  set_time_limit(2m)
  var sea = after_a_departure(), hatched = 0
  gone = copy sea.population.colonies[0]
  while sea.ticks < 84 * tick.per_second {
    so_far = sea.population.census().released
    sea.step()

    // A walker never thinks that there's room on top of a shell that was there when it looked.
    for _, larva in sea.population.larvae {
      :exploring(walk) = larva.activity else continue
      if walk.ticks == 0 or walk.ticks % 24 != 0 or not walk.appraisal.found_room() { continue }
      expect sea.population.colonies[walk.stone].barnacles.all(
        one => one.settled_at == sea.ticks or not walk.spot.is_within(one.radius, one.spot)
      )
    }

    if not day.is_hatching_time(sea.ticks) { continue }
    for id in so_far..sea.population.census().released {
      expect is_over_a_parent(sea.pose(sea.population.larvae[id]).0, sea)
      hatched += 1
    }
  }

  expect hatched > 50 and sea.population.colonies[0] == gone
  expect_shells_inside_edges(sea)
  for stone in sea.raft.stones {
    expect sea.population.colonies[stone.id].barnacles.any(barnacle => barnacle.radius > 55)
  }
}

fn is_over_a_parent(at: Vec2, sea: Sea) -> Bool {
  stone = sea.raft.stone_at(at) else return false
  home = sea.population.colonies[stone.id]
  home.barnacles.any(
    parent => is_within(0.5, at, stone.to_sea(point_of(parent.spot)))
      and home.count_mates(parent.spot, parent.radius) > 0
  )
}

// The window can be resized while the page is paused.
test "the manta stays where it is until the next tick, whatever shape the sea takes" {
  var sea = Sea(1, 1.6)
  sea.ticks = 21 * tick.per_second
  sea.step()
  ray = sea.visitor else panic("the manta is away")
  sea.reshape(4)
  expect sea.visitor == ray
}

// ## Telling a larva to stick

fn walkers(sea: Sea) -> List<Int> {
  sea.population.larvae.filter((_, larva) => larva.is_exploring()).keys()
}

test "a walker sticks just when no shell is in the way, and nobody else is changed" {
  set_time_limit(4m)
  var sea = Sea(1, 1.6), refused = 0, taken_since = 0
  for _ in 0..60 {
    run_for(edit sea, 1)
    for id in walkers(sea) {
      larva = sea.population.larvae[id]
      :exploring(walk) = larva.activity else panic("it isn't walking")
      is_clear = sea.population.colonies[walk.stone].barnacles.all(
        one => (one.spot.x - walk.spot.x).pow(2) + (one.spot.y - walk.spot.y).pow(2)
          >= (one.radius + 42).pow(2)
      )

      var told = copy sea
      told.toggle_pause()
      expect told.population.can_stick(id) == is_clear and told.stick(id) == is_clear
      expect told.is_paused == not is_clear
      if is_clear {
        expect told.population.larvae == sea.population.larvae.filter((other, _) => other != id)
        expect told.population.colonies[walk.stone].barnacles.last() == Barnacle {
          id,
          spot: walk.spot,
          reserve: larva.reserve,
          appraisal: walk.appraisal,
          settled_at: sea.ticks,
          was_told: true,
        }
      } else {
        expect told.population == sea.population
        refused += 1
        if walk.appraisal.found_room() { taken_since += 1 }
      }
    }
  }

  expect refused > taken_since > 0
}

test "the rules hold if larvae are told to stick as they land, while the viewer meddles" {
  set_time_limit(4m)
  seed = each(1, 2)
  var sea = Sea(seed, 1.6), whim = Dice(seed + 100), told = Set<Int>()
  for _ in 0..150 {
    (before, logged) = (copy sea.population, logbook.Logbook.of(sea))
    meddle(edit sea, edit whim)
    for _ in 0..whim.whole(1, 50) {
      sea.step()
      for id in walkers(sea) {
        if id % 2 == 0 and sea.stick(id) { told.add(id) }
      }

      expect_no_clash_between_stones(sea)
    }

    expect_rules_kept(before, sea.population)
    logbook.expect_kept_up(logged, before, sea)
    expect_shells_apart(sea)
  }

  expect_shells_inside_edges(sea)
  all = sea.population.colonies.flat_map(home => home.barnacles)
  expect all.all(one => one.was_told == told.has(one.id))
  expect all.all(one => told.has(one.id) or one.appraisal.score() >= one.reserve.standard())
  expect told.size > 200 and all.count(one => one.settled_at > 0 and not one.was_told) > 20
}

test "barnacles that were told to stick grow and breed just as if they had chosen" {
  set_time_limit(2m)
  var told = Sea(1, 1.6), willing = Sea(1, 1.6)
  for x in [0, 200] {
    spot = spot_at(vec2(F32(x) / 100, 0))
    appraisal = exploring.judge(0, spot, told.raft.stones[3], told.population.colonies[3])
    walker = Larva {
      reserve: Reserve(5000, 0),
      activity: :exploring(Walk { stone: 3, from: spot, spot, appraisal }),
    }

    expect told.stick(told.population.release(walker))
    expect willing.population.settle(willing.population.release(walker), 0)
  }

  run_for(edit told, 85)  // The fourth stone has had its turn to hatch by then.
  run_for(edit willing, 85)
  expect told.population.larvae == willing.population.larvae
  for index in 0..2 {
    barnacle = told.population.colonies[3].barnacles[index]
    expect barnacle
      == Barnacle { ..willing.population.colonies[3].barnacles[index], was_told: true }
    expect barnacle.radius > 80
  }
}
