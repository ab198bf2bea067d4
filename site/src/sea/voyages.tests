import ./sea { Sea }

fn run_until_one_leaves(edit world: Sea) -> Stone {
  for _ in 0..400 * tick.per_second {
    world.step()
    if world.raft.stones.first_where(stone => stone.is_leaving) is some(leaver) { return leaver }
  }

  panic("no stone left")
}

test "a full stone sails on with its barnacles, and a bare one takes its place" {
  set_time_limit(3m)
  var world = Sea(1, 1.6)
  leaver = run_until_one_leaves(edit world)
  aboard = world.population.colonies[leaver.id].barnacles.size
  expect aboard > 50 and world.raft.stones.count(is_finished) == 2

  for _ in 0..45 * tick.per_second { world.step() }
  expect world.raft.stone(leaver.id) is none
  expect world.population.colonies[leaver.id].barnacles.size >= aboard
  expect count_staying(world.raft) == 4 and world.raft.stone(4)?.depth == some(0)
}

test "the oldest stone makes way for a seventh, unless the viewer takes hold of it" {
  var world = Sea(1, 1.6)
  for _ in 0..3 { world.raise_stone() }
  leaver = run_until_one_leaves(edit world)
  expect leaver.id == 0 and world.ticks == 1

  world.grab(leaver.at)
  expect run_until_one_leaves(edit world).id == 1
}

test "only so many stones can be afloat" {
  var world = Sea(1, 1.6)
  for _ in 0..20 { world.raise_stone() }
  expect world.raft.stones.size == 8
}

test "of three finished stones, the one that has lain longest sails first" {
  var afloat = Sea(1, 1.6).raft
  for index, seconds in [50, 90, 70] { afloat.stones[index].ticks_full = seconds * 60 }
  expect next_to_leave(afloat) == 1
}

test "a stone is full by its own colony, wherever it is in the raft" {
  world = Sea(1, 1.6)
  var afloat = copy world.raft

  // The founders of the first stone would fill one that's this small.
  afloat.stones[0].pumice.radius = 8
  afloat.stones.reverse()
  plan_departures(edit afloat, world.population.colonies)
  expect afloat.stones.map(stone => (stone.id, stone.ticks_full))
    == [(3, 0), (2, 0), (1, 0), (0, 1)]
}

test "after a stone has sailed on, the one that's grabbed is the one that moves" {
  set_time_limit(2m)
  var world = sea.after_a_departure()
  (from, to) = (world.raft.stones[1].at, vec2(0, 120))
  world.grab(from)
  world.drag(to)
  for _ in 0..4 * tick.per_second { world.step() }
  expect world.raft.held() == 2 and world.raft.stones[1].at.y > 80
}

test "a stone that's leaving stays afloat until it's out of sight, and its last walker has left" {
  world = Sea(1, 1.6)
  expect world.population.larvae.any((_, larva) => larva.is_on(0))
  expect not world.population.larvae.any((_, larva) => larva.is_on(2) or larva.is_on(3))

  var afloat = copy world.raft
  for edit stone in afloat.stones { (stone.at, stone.is_leaving) = (vec2(500, 0), stone.id != 1) }
  afloat.stones[3].at = vec2(80 + afloat.stones[3].pumice.radius, 0)
  forget_departed(edit afloat, world.population, vec2(80, 50))
  expect afloat.stones.map(stone => stone.id) == [0, 1, 3]
}

test "catching a second stone doesn't send the first one off again" {
  var world = Sea(1, 1.6)
  for _ in 0..3 { world.raise_stone() }
  for _ in 0..2 {
    world.grab(run_until_one_leaves(edit world).at)
    world.step()
    world.let_go()
  }

  expect run_until_one_leaves(edit world).id == 2
}

// The viewer takes hold of one stone after another, whether or not it's leaving.
test "of too many stones, those that the viewer has left alone longest go" (picks: List<u8>) {
  var luck = Dice(1), afloat = Raft(), turns = List<Size>()
  for id in 0..each(7, 8) {
    afloat.stones.push(Stone {
      id,
      pumice: pumice.Pumice(10, edit luck),
      at: vec2(F32(id) * 30, 0),
    })

    turns.push(id)
  }

  bare = List.filled(turns.size, Colony())
  for pick in picks {
    stone = copy afloat.stones[pick % afloat.stones.size]
    turns.retain(id => id != stone.id)
    turns.push(stone.id)
    afloat.grab(stone.at)
    plan_departures(edit afloat, bare)
    afloat.let_go()
    for _ in 0..2 { plan_departures(edit afloat, bare) }

    leaving = afloat.stones.filter(one => one.is_leaving).map(one => one.id)
    expect leaving == turns[..turns.size - 6].sorted()
  }
}

// No tick passes while the page is paused, and a quick tap can fall between two.
test "a stone that's caught and let go between two ticks stays" {
  var world = Sea(1, 1.6)
  for _ in 0..3 { world.raise_stone() }
  world.grab(run_until_one_leaves(edit world).at)
  world.let_go()
  expect run_until_one_leaves(edit world).id == 1
}

test "a new stone never sends off the founders' stone" {
  set_time_limit(2m)
  var world = Sea(1, 1.6)
  for _ in 0..3 { world.raise_stone() }
  for _ in 0..30 * tick.per_second {
    world.step()
    expect not world.raft.stones.any(stone => stone.is_leaving)
  }

  expect world.raft.stones.size == 6
}
