import shading { Vec2 }
import ../rules/appraisal { Appraisal }
import ../rules/colony { Coordinate, Spot }
import ../rules/reserve { Reserve }
import ./pumice { Pumice }
import ./sea { Sea, lose, run_for, skip_to }

// The second of each birth, in a day, on a stone that has a row of barnacles at these places.
fn births(places: [Coordinate], settled_at: Int = 0) -> List<Int> {
  var luck = Dice(1), row = Colony(), seconds = List<Int>()
  for x in places {
    expect row.attach(Barnacle {
      id: 0,
      spot: Spot { x, y: 0 },
      reserve: Reserve(1, 1),
      appraisal: Appraisal {},
      settled_at,
      radius: 66,
    })
  }

  rock = Stone { id: 0, pumice: Pumice(10, edit luck), at: Vec2.zero() }
  for ticks in 0..150 * 60 {
    for _ in hatchlings(rock, row, ticks, 0, edit luck) { seconds.push(ticks / 60) }
  }

  seconds
}

test "two neighbors each have one brood a day, after dark" {
  expect births([0, 200]) == [56, 56, 56, 56, 56, 56]
  expect day.sun_height(56 * 60) < 0
}

test "barnacles that are out of each other's reach have none" { expect births([0, 300]).is_empty() }

test "barnacles that settled at dusk are too young that night" {
  expect births([0, 200], settled_at: 45 * 60).is_empty()
}

test "at nightfall, fresh larvae hatch over the first stone, and count as released" {
  set_time_limit(2m)
  var sea = Sea(1, 1.6)
  run_for(edit sea, 55)
  by_dusk = sea.population.census().released
  for _ in 0..5 * tick.per_second {
    so_far = sea.population.census().released
    sea.step()
    for id, larva in sea.population.larvae {
      if id >= so_far { expect sea.raft.stones[0].outside(sea.pose(larva).0) < 0 }
    }
  }

  expect sea.population.census().released > by_dusk + 150
}

test "hatchlings fill the water that's left, and the rest aren't released" {
  set_time_limit(2m)
  var sea = Sea(1, 1.6), hatched = 0
  skip_to(edit sea, 56 * tick.per_second - 1)  // Night is about to fall.
  for _ in 0..5 { sea.release_cloud(Vec2.zero()) }
  expect sea.population.larvae.size == 3600
  for id in sea.population.larvae.keys()[..25] { lose(edit sea, id) }

  // With room for them, over 150 would hatch in this time.
  for _ in 0..5 * tick.per_second {
    so_far = sea.population.census().released
    sea.step()
    hatched += sea.population.census().released - so_far
    expect sea.population.larvae.size <= 3600
  }

  expect 25 <= hatched < 150
}
