import ../rules/appraisal { Appraisal }
import ../rules/colony { Barnacle, Spot }
import ../rules/reserve { Reserve }
import ../testing/measuring { expect_shells_inside_edges }
import ./day
import ./geometry { is_within }
import ./leaving { can_be_caught }
import ./pumice { point_of }
import ./sea {
  Sea, after_a_departure, fill, run_for, send_off, with_four_full, with_three_finished,
}

fn run_until_one_leaves(edit sea: Sea) -> Stone {
  for _ in 0..400 * tick.per_second {
    sea.step()
    if sea.raft.stones.first_where(stone => stone.is_leaving) is some(leaver) { return leaver }
  }

  panic("no stone left")
}

test "a full stone sails on with its barnacles, and a bare one takes its place" {
  set_time_limit(3m)
  var sea = Sea(1, 1.6)
  leaver = run_until_one_leaves(edit sea)
  aboard = sea.population.colonies[leaver.id].barnacles.size
  expect aboard > 50 and sea.raft.stones.count(is_finished) == 2

  for _ in 0..45 * tick.per_second { sea.step() }
  expect sea.raft.stone(leaver.id) is none
  expect sea.population.colonies[leaver.id].barnacles.size >= aboard
  expect count_staying(sea.raft) == 4 and sea.raft.stone(4)?.depth == some(0)
}

test "the stone that was finished first sails on, unless the viewer takes hold of it" {
  var sea = with_three_finished()
  fill(edit sea, 3, 50)
  leaver = run_until_one_leaves(edit sea)
  expect leaver.id == 0 and sea.ticks == 1

  sea.grab(leaver.at)
  expect run_until_one_leaves(edit sea).id == 1
}

test "no stone is raised while six are staying, or eight are afloat" {
  (leaving, afloat) = each((0, 6), (1, 7), (2, 8), (3, 8))
  var sea = Sea(1, 1.6)
  for index in 0..leaving { send_off(edit sea, index) }
  for _ in 0..20 { sea.raise_stone() }
  expect sea.raft.stones.size == afloat and not sea.can_raise_stone()
}

test "a stone that sets off makes room for a new one, and can still be caught" {
  set_time_limit(2m)
  var sea = Sea(1, 1.6)
  for index, seconds in [90, 80, 36] { fill(edit sea, index, seconds) }
  for _ in 0..2 { sea.raise_stone() }
  expect not sea.can_raise_stone()

  leaver = run_until_one_leaves(edit sea)
  expect leaver.id == 0 and sea.ticks == 4 * 60 + 1 and sea.can_raise_stone()
  sea.raise_stone()
  sea.grab(leaver.at)
  sea.let_go()
  expect count_staying(sea.raft) == 7 and not sea.can_raise_stone()

  // The one that was caught takes forty seconds to be finished again.
  expect run_until_one_leaves(edit sea).id == 1 and sea.ticks == 44 * 60 + 2
}

// Its radius is 1.0.
fn one_shell() -> Colony {
  var home = Colony()
  expect home.attach(Barnacle {
    id: 0,
    spot: Spot { x: 0, y: 0 },
    reserve: Reserve(0, 0),
    appraisal: Appraisal {},
    radius: 100,
  })

  home
}

test "a stone is full once shells cover 45 percent of it" {
  var luck = Dice(1)
  expect is_full(Pumice(1.49, edit luck), one_shell())
  expect not is_full(Pumice(1.5, edit luck), one_shell())
}

test "a stone that's a hair short of full is 99 percent full" {
  var luck = Dice(1)
  expect percent_full(Pumice(2, edit luck), one_shell()) == 55

  // These radii are next to each other among the F32s, and span the one that's just full.
  stones = List.filled_by(200, k => Pumice(1.4907 + F32(k) * 1.2e-7, edit luck))
  expect is_full(stones[0], one_shell()) and not is_full(stones[199], one_shell())
  for stone in stones {
    expect percent_full(stone, one_shell()) == if is_full(stone, one_shell()) { 100 } else { 99 }
  }
}

test "of three finished stones, the one that has lain longest sails first" {
  var afloat = Sea(1, 1.6).raft
  for index, seconds in [50, 90, 70] { afloat.stones[index].ticks_full = seconds * 60 }
  expect next_to_leave(afloat) == 1
}

test "a stone is full by its own colony, wherever it is in the raft" {
  sea = Sea(1, 1.6)
  var afloat = copy sea.raft

  // The founders of the first stone would fill one that's this small.
  afloat.stones[0].pumice.radius = 8
  afloat.stones.reverse()
  plan_departures(edit afloat, sea.population.colonies)
  expect afloat.stones.map(stone => (stone.id, stone.ticks_full))
    == [(3, 0), (2, 0), (1, 0), (0, 1)]
}

test "after a stone has sailed on, the one that's grabbed is the one that moves" {
  set_time_limit(2m)
  var sea = after_a_departure()
  (from, to) = (sea.raft.stones[1].at, vec2(0, 120))
  sea.grab(from)
  sea.drag(to)
  for _ in 0..4 * tick.per_second { sea.step() }
  expect sea.raft.held() == 2 and sea.raft.stones[1].at.y > 80
}

test "a stone that's leaving stays afloat until it's out of sight, and its last walker has left" {
  sea = Sea(1, 1.6)
  expect sea.population.larvae.any((_, larva) => larva.is_on(0))
  expect not sea.population.larvae.any((_, larva) => larva.is_on(2) or larva.is_on(3))

  var afloat = copy sea.raft, sailed = List<Entry>()
  for edit stone in afloat.stones { (stone.at, stone.is_leaving) = (vec2(500, 0), stone.id != 1) }
  afloat.stones[3].at = vec2(80 + afloat.stones[3].pumice.radius, 0)
  log_departed(edit afloat, edit sailed, sea.population, vec2(80, 50), 1)
  expect afloat.stones.map(stone => stone.id) == [0, 1, 3]
  expect sailed.map(entry => entry.id) == [2]
}

test "catching a second stone doesn't send the first one off again" {
  set_time_limit(2m)
  var sea = with_three_finished()
  fill(edit sea, 3, 50)
  for _ in 0..2 {
    sea.grab(run_until_one_leaves(edit sea).at)
    sea.step()
    sea.let_go()
  }

  expect run_until_one_leaves(edit sea).id == 2
}

// The viewer takes hold of one stone after another, whether or not it's leaving. All but the last
// two are full.
test "of too many finished stones, those that the viewer has left alone longest go" (
  picks: List<u8>,
) {
  set_time_limit(2m)
  var luck = Dice(1), afloat = Raft(), colonies = List<Colony>(), turns = List<Size>()
  count = each(7, 8)
  for id in 0..count {
    afloat.stones.push(Stone {
      id,
      pumice: Pumice(1, edit luck),
      at: vec2(F32(id) * 30, 0),
      ticks_full: count - id,
    })

    colonies.push(if id < count - 2 { one_shell() } else { Colony() })
    if id < count - 2 { turns.push(id) }
  }

  for pick in picks {
    stone = copy afloat.stones[pick % count]
    if turns.find(stone.id) is some(turn) { turns.push(turns.remove(turn)) }
    afloat.grab(stone.at)
    plan_departures(edit afloat, colonies)
    afloat.let_go()
    expect not afloat.stones[stone.id].is_leaving
    for _ in 0..41 * tick.per_second { plan_departures(edit afloat, colonies) }

    leaving = afloat.stones.filter(one => one.is_leaving).map(one => one.id)
    expect leaving == turns[..turns.size - 2].sorted()
  }
}

// No tick passes while the page is paused, and a quick tap can fall between two.
test "a stone that's caught and let go between two ticks stays" {
  set_time_limit(2m)
  var sea = with_three_finished()
  sea.grab(run_until_one_leaves(edit sea).at)
  sea.let_go()
  expect run_until_one_leaves(edit sea).id == 1
}

test "a new stone never sends off the founders' stone" {
  set_time_limit(2m)
  var sea = Sea(1, 1.6)
  for _ in 0..3 { sea.raise_stone() }
  for _ in 0..30 * tick.per_second {
    sea.step()
    expect not sea.raft.stones.any(stone => stone.is_leaving)
  }

  expect sea.raft.stones.size == 6
}

fn leavers(sea: Sea) -> List<Int> {
  sea.raft.stones.filter(stone => stone.is_leaving).map(stone => stone.id)
}

test "a stone can be sent on only while it's full and not held, and that ends a pause" {
  var sea = Sea(1, 1.6)
  fill(edit sea, 2, 0)
  sea.toggle_pause()
  sea.grab(sea.raft.stones[2].at)
  for id in 0..6 {
    expect not sea.can_send_on(id)
    sea.send_on(id)
  }

  expect leavers(sea).is_empty() and sea.is_paused
  sea.let_go()
  expect [0, 1, 2, 3].filter(id => sea.can_send_on(id)) == [2]
  sea.send_on(2)
  expect leavers(sea) == [2] and not sea.is_paused and not sea.can_send_on(2)
}

test "four full stones are sent on, four bare ones rise, and all eight can be kept" {
  set_time_limit(2m)
  var sea = with_four_full()
  for id in [2, 1, 3, 0] {
    sea.send_on(id)
    for _ in 0..each(0, 20) { sea.step() }
  }

  run_for(edit sea, 1)
  expect leavers(sea) == [0, 1, 2, 3] and sea.raft.stones.size == 8
  expect sea.population.colonies[4..].all(home => home.barnacles.is_empty())

  for id in 0..4 { sea.keep(id) }
  run_for(edit sea, 1)
  expect count_staying(sea.raft) == 8 and not sea.can_raise_stone()
  expect sea.sailed.is_empty()
}

test "keeping a leaver does just what catching it does, and leaves a pause as it was" {
  set_time_limit(2m)
  var kept = with_three_finished()
  leaver = run_until_one_leaves(edit kept)
  if each(true, false) { kept.toggle_pause() }
  var caught = copy kept
  caught.grab(leaver.at)
  caught.let_go()

  // The second is staying, so its wait to leave goes on.
  for id in [leaver.id, 1] { kept.keep(id) }
  expect leavers(kept).is_empty() and kept.is_paused == caught.is_paused
  expect kept.raft.stones == caught.raft.stones
}

test "a leaver that's out of reach comes back if it's kept, until it's gone for good" {
  set_time_limit(2m)
  var sea = with_four_full()
  sea.send_on(2)
  while sea.raft.stones[2].at.length() < 60
      or can_be_caught(sea.raft.stones[2], sea.current.extent) {
    sea.step()
  }

  var kept = copy sea
  kept.keep(2)
  run_for(edit kept, 10)
  expect kept.raft.stones[2].at.x.abs() < 80 and kept.raft.stones[2].at.y.abs() < 50
  expect kept.sailed.is_empty()

  while sea.sailed.is_empty() { sea.step() }
  sea.keep(2)
  sea.send_on(2)
  expect sea.raft.stone(2) is none and sea.sailed.map(entry => entry.id) == [2]
}

test "whatever is pressed, only full stones sail, and the log keeps up" {
  set_time_limit(4m)
  var sea = Sea(1, 1.6), whim = Dice(each(1, 2))
  for index in 1..4 { fill(edit sea, index, 0) }
  for _ in 0..150 {
    (earlier, then) = (logbook.Logbook.of(sea), copy sea.population)
    id = whim.whole(0, 6)
    match whim.whole(0, 12) {
      0 => sea.keep(id)
      1 => sea.grab(sea.raft.stones[id % sea.raft.stones.size].at)
      2 | 3 => sea.let_go()
      4 => sea.toggle_pause()
      5 => sea.raise_stone()
      else => sea.send_on(id)
    }

    for _ in 0..whim.whole(0, 50) { sea.step() }
    logbook.expect_kept_up(earlier, then, sea)
    for stone in sea.raft.stones.filter(one => one.is_leaving) {
      grains = sea.population.colonies[stone.id].barnacles.sum(one => Int(one.radius).pow(2))
      expect F32(grains) >= 0.4499 * (stone.pumice.radius * 100).powi(2)
      expect stone.id != sea.raft.held()
    }
  }

  expect sea.sailed.size >= 2
}

test "a leaver that a turned phone puts out of sight comes back if it's kept, and sails if not" {
  set_time_limit(4m)
  var sea = Sea(1, F32(844) / 390)
  run_for(edit sea, 247)
  expect sea.raft.stone(3) is some(offered) and can_be_caught(offered, sea.current.extent)
  sea.reshape(F32(390) / 844)
  run_for(edit sea, 9)
  expect leavers(sea).has(3)

  var kept = copy sea
  kept.keep(3)
  run_for(edit kept, 10)
  back = kept.raft.stone(3) else panic("it has gone")
  expect back.at.x.abs() < kept.current.extent.x and back.at.y.abs() < kept.current.extent.y

  run_for(edit sea, 30)
  expect sea.sailed.any(entry => entry.id == 3)
}

test "whatever shapes the window takes, a leaver that could be caught has ten more seconds" {
  set_time_limit(8m)
  var whim = Dice(each(1..=6)), sea = with_four_full(), due = Map<Size, Int>()
  for id in 0..4 { sea.send_on(id) }
  while sea.sailed.size < 4 {
    for stone in sea.raft.stones.filter(one => can_be_caught(one, sea.current.extent)) {
      due[stone.id] = sea.ticks + 600
    }

    aspect = whim.between(0.4, 2).powi(2)
    if sea.is_paused != whim.chance(0.3) { sea.toggle_pause() }

    // The page reports its shape on every frame.
    for _ in 0..whim.whole(1, 900) {
      sea.reshape(aspect)
      sea.step()
      expect due.all((id, until) => sea.ticks > until or sea.raft.stone(id) is not none)
    }

    expect sea.ticks < 180 * tick.per_second
  }
}

test "only a new shape gives a stone more time, and only if the view could reach it" {
  (aspect, overshoot, until) = each((1.6, 400, 0), (0.5, 0, 0), (0.5, 400, 840))
  var sea = Sea(1, 1.6)
  sea.grab(sea.raft.stones[2].at)
  sea.drag(vec2(300, 20))
  run_for(edit sea, 4)
  sea.reshape(F32(aspect), vec2(F32(overshoot), 0))
  expect sea.raft.stones[2].afloat_until == until
}

test "after a stone has sailed on, each of the others still has its own colony" {
  set_time_limit(2m)
  var sea = after_a_departure(), hatched = 0
  gone = copy sea.population.colonies[0]
  while sea.ticks < 84 * tick.per_second {
    so_far = sea.population.census().released
    sea.step()

    // A walker never thinks that there's room on top of a shell that was there when it looked.
    for _, larva in sea.population.larvae {
      :exploring(walk) = larva.activity else continue
      if walk.ticks == 0 or walk.ticks % 24 != 0 or not walk.appraisal.found_room() { continue }
      expect sea.population.colonies[walk.stone].barnacles.all(
        one => one.settled_at == sea.ticks or not walk.spot.is_within(one.radius, one.spot)
      )
    }

    if not day.is_hatching_time(sea.ticks) { continue }
    for id in so_far..sea.population.census().released {
      expect is_over_a_parent(sea.pose(sea.population.larvae[id]).0, sea)
      hatched += 1
    }
  }

  expect hatched > 50 and sea.population.colonies[0] == gone
  expect_shells_inside_edges(sea)
  for stone in sea.raft.stones {
    expect sea.population.colonies[stone.id].barnacles.any(barnacle => barnacle.radius > 55)
  }
}

fn is_over_a_parent(at: Vec2, sea: Sea) -> Bool {
  stone = sea.raft.stone_at(at) else return false
  home = sea.population.colonies[stone.id]
  home.barnacles.any(
    parent => is_within(0.5, at, stone.to_sea(point_of(parent.spot)))
      and home.count_mates(parent.spot, parent.radius) > 0
  )
}
