// Telling a larva to stick.
import shading { vec2 }
import ../rules/colony { Barnacle }
import ../rules/larva { Larva, Walk }
import ../rules/reserve { Reserve }
import ./exploring
import ./pumice { spot_at }
import ./sea { Sea, add_settler, release, run_for, walkers }

test "a walker sticks just when no shell is in the way, and nobody else is changed" {
  set_time_limit(4m)
  var sea = Sea(1, 1.6), refused = 0, taken_since = 0
  for _ in 0..60 {
    run_for(edit sea, 1)
    for id in walkers(sea) {
      larva = sea.population.larvae[id]
      :exploring(walk) = larva.activity else panic("it isn't walking")
      is_clear = sea.population.colonies[walk.stone].barnacles.all(
        one => (one.spot.x - walk.spot.x).pow(2) + (one.spot.y - walk.spot.y).pow(2)
          >= (one.radius + 42).pow(2)
      )

      var told = copy sea
      told.toggle_pause()
      expect told.population.can_stick(id) == is_clear and told.stick(id) == is_clear
      expect told.is_paused == not is_clear
      if is_clear {
        expect told.population.larvae == sea.population.larvae.filter((other, _) => other != id)
        expect told.population.colonies[walk.stone].barnacles.last() == Barnacle {
          id,
          spot: walk.spot,
          reserve: larva.reserve,
          appraisal: walk.appraisal,
          settled_at: sea.ticks,
          was_told: true,
        }
      } else {
        expect told.population == sea.population
        refused += 1
        if walk.appraisal.found_room() { taken_since += 1 }
      }
    }
  }

  expect refused > taken_since > 0
}

test "barnacles that were told to stick grow and breed just as if they had chosen" {
  set_time_limit(2m)
  var told = Sea(1, 1.6), willing = Sea(1, 1.6)
  for x in [0, 200] {
    spot = spot_at(vec2(F32(x) / 100, 0))
    appraisal = exploring.judge(0, spot, told.raft.stones[3], told.population.colonies[3])
    walker = Larva {
      reserve: Reserve(5000, 0),
      activity: :exploring(Walk { stone: 3, from: spot, spot, appraisal }),
    }

    id = release(edit told, walker)
    expect told.stick(id)
    add_settler(edit willing, walker)
  }

  run_for(edit told, 85)  // The fourth stone has had its turn to hatch by then.
  run_for(edit willing, 85)
  expect told.population.larvae == willing.population.larvae
  for index in 0..2 {
    barnacle = told.population.colonies[3].barnacles[index]
    expect barnacle
      == Barnacle { ..willing.population.colonies[3].barnacles[index], was_told: true }
    expect barnacle.radius > 80
  }
}
