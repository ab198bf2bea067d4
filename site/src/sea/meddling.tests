// The rules hold, whatever the viewer does to the sea.
import ../testing/measuring {
  expect_no_clash_between_stones, expect_rules_kept, expect_shells_apart,
  expect_shells_inside_edges,
}
import ./dice { Dice }
import ./logbook { Logbook }
import ./sea { Sea, cover_edge, run_for, send_off, walkers }
import ./voyages

// One thing that a restless viewer might do, with a pointer that may be well outside the window.
fn meddle(edit sea: Sea, edit whim: Dice) {
  match whim.whole(0, 9) {
    0 => {
      // Few stones finish in so short a run, so one is helped on its way.
      free =
        sea.raft.stones.find_where(stone => not stone.is_leaving and stone.id != sea.raft.held())
      if voyages.count_staying(sea.raft) >= 6 and free is some(index) { send_off(edit sea, index) }

      sea.raise_stone()
    }
    1 => sea.release_cloud_in_open_water()
    2 => sea.reshape(whim.between(0.3, 2).powi(2))
    3 => sea.let_go()
    4 | 5 => sea.grab(sea.raft.stones[whim.whole(0, sea.raft.stones.size - 1)].at)
    else => sea.drag(whim.scatter(90))
  }
}

// Meddles this many times, and checks the rules throughout. `each_tick` may do more to the sea.
fn meddled_with(seed: Int, times: Int, each_tick: fn(edit Sea)) -> Sea {
  var sea = Sea(seed, 1.6), whim = Dice(seed + 100)
  for _ in 0..times {
    (before, logged) = (copy sea.population, Logbook.of(sea))
    meddle(edit sea, edit whim)
    for _ in 0..whim.whole(1, 50) {
      sea.step()
      each_tick(edit sea)
      expect_no_clash_between_stones(sea)
    }

    expect_rules_kept(before, sea.population)
    logbook.expect_kept_up(logged, before, sea)
    expect_shells_apart(sea)
    expect sea.population.larvae.all((_, larva) => sea.pose(larva).0.is_finite())
  }

  expect_shells_inside_edges(sea)
  sea
}

test "the rules hold however the viewer meddles" {
  set_time_limit(4m)
  sea = meddled_with(each(1, 2, 3, 4, 18), 300, (edit _) => {})
  expect sea.population.colonies.all(home => home.barnacles.all(one => not one.was_told))
}

test "the rules hold if larvae are told to stick as they land, while the viewer meddles" {
  set_time_limit(4m)
  var told = Set<Int>()
  after = meddled_with(each(1, 2), 150, (edit sea) => {
    for id in walkers(sea) {
      if id % 2 == 0 and sea.stick(id) { told.add(id) }
    }
  })

  all = after.population.colonies.flat_map(home => home.barnacles)
  expect all.all(one => one.was_told == told.has(one.id))
  expect all.all(one => told.has(one.id) or one.appraisal.score() >= one.reserve.standard())
  expect told.size > 200 and all.count(one => one.settled_at > 0 and not one.was_told) > 20
}

test "shells never meet while stones that are covered to their edges are ground together" {
  set_time_limit(4m)
  var sea = Sea(each(1, 2), 1.6), whim = Dice(7), measured = 0
  for _ in 0..2 { sea.raise_stone() }
  run_for(edit sea, 3)
  for stone in copy sea.raft.stones { cover_edge(edit sea, stone) }
  expect_shells_inside_edges(sea)

  // A stone is held by its edge, so that it spins, and is swung through the middle of another. A
  // narrow window presses them all together too.
  for _ in 0..30 {
    held = copy sea.raft.stones[whim.whole(0, sea.raft.stones.size - 1)]
    sea.reshape([F32(0.1), 1.6, 10][whim.whole(0, 2)])
    sea.grab(held.at + whim.direction() * held.pumice.radius * 0.75)
    sea.drag(held.at.mix(sea.raft.stones[whim.whole(0, sea.raft.stones.size - 1)].at, 4))
    for _ in 0..60 {
      sea.step()
      measured += expect_no_clash_between_stones(sea)
    }
  }

  expect measured > 50_000
}

// The proof that stones stay apart has to start from somewhere.
test "the first stones begin apart, whatever the window's shape" {
  sea = Sea(1, each(0.05, 0.2, 0.35, 0.46, 0.75, 1, 1.6, 2.4, 4, 20))
  for index, a in sea.raft.stones {
    for b in sea.raft.stones[..index] {
      expect (a.at - b.at).length() > a.pumice.bound() + b.pumice.bound() + 0.5
    }
  }
}
