import shading { vec2 }
import ./appraisal { Appraisal }
import ./colony { Spot }
import ./larva { Swim, Walk }
import ./reserve { Reserve, full_energy }

fn drifter() -> Larva {
  swim = Swim { at: vec2(0, 0), heading: vec2(1, 0) }
  Larva { reserve: Reserve(full_energy, 80), activity: :drifting(swim) }
}

// A larva that holds out for 80, on a spot of the first stone that's worth 40.
fn explorer() -> Larva {
  spot = Spot { x: 30, y: -50 }
  walk = Walk { stone: 0, from: spot, spot, appraisal: Appraisal { texture: 40 } }
  Larva { reserve: Reserve(full_energy, 80), activity: :exploring(walk) }
}

fn pass_ticks(edit population: Population, ticks: Int) {
  for _ in 0..ticks { population.advance((_, larva, _) => larva.activity) }
}

test "a fresh larva turns down a spot that it accepts once it's tired" {
  var population = Population()
  stone = population.add_stone()
  id = population.release(explorer())
  pass_ticks(edit population, 1462)
  expect not population.settle(id, 0)

  pass_ticks(edit population, 1)
  expect population.settle(id, 0)
  expect population.colonies[stone].barnacles[0].spot == Spot { x: 30, y: -50 }
}

test "of two larvae that want one spot, only the first gets it" {
  var population = Population()
  _ = population.add_stone()
  (first, second) = (population.release(explorer()), population.release(explorer()))
  pass_ticks(edit population, 2000)
  expect population.settle(first, 0) and not population.settle(second, 0)
}

test "the census counts each larva once" {
  var population = Population()
  _ = population.add_stone()
  for _ in 0..6 { population.release(drifter()) }
  for _ in 0..4 { population.release(explorer()) }
  pass_ticks(edit population, 2000)
  expect population.settle(6, 0) and not population.settle(6, 0) and not population.settle(0, 0)

  // Nobody can be lost twice, or after settling.
  for id in [0, 1, 1, 6, 99] { population.lose(id) }
  expect population.census()
    == Census { drifting: 4, exploring: 3, settled: 1, lost: 2, released: 10 }
}

test "a barnacle keeps the record of its choice as it grows" {
  var population = Population()
  stone = population.add_stone()
  spot = Spot { x: 30, y: -50 }
  appraisal = Appraisal { texture: 40, company: 25, footprints: 6, crowding: 3 }
  id = population.release(Larva {
    reserve: Reserve(4000, 90),
    activity: :exploring(Walk { stone, from: Spot { x: 0, y: 0 }, spot, appraisal }),
  })

  expect population.settle(id, 77)
  for _ in 0..5 { population.grow(stone, 0) }
  pass_ticks(edit population, 10)
  expect population.colonies[stone].barnacles
    == [Barnacle { id, spot, reserve: Reserve(4000, 90), appraisal, settled_at: 77, radius: 47 }]
}

test "a larva that's told to sticks below its standard, and only once" {
  var population = Population()
  stone = population.add_stone()
  id = population.release(explorer())
  expect not population.settle(id, 77) and population.stick(id, 77)
  expect not population.can_stick(id) and not population.stick(id, 78)
  expect population.colonies[stone].barnacles == [
    Barnacle {
      id,
      spot: Spot { x: 30, y: -50 },
      reserve: Reserve(full_energy, 80),
      appraisal: Appraisal { texture: 40 },
      settled_at: 77,
      was_told: true,
    },
  ]
}

test "a drifter, a lost larva and one that was never released can't be told to stick" {
  var population = Population()
  _ = population.add_stone()
  (drifting, lost) = (population.release(drifter()), population.release(explorer()))
  population.lose(lost)
  before = copy population
  for id in [drifting, lost, 99, -1] {
    expect not population.can_stick(id) and not population.stick(id, 0) and population == before
  }
}

test "a walker can't be told to stick once a neighbor has taken the room that it saw" {
  var population = Population()
  stone = population.add_stone()
  spot = Spot { x: 30 + 84, y: -50 }  // Two newborn shells would just touch.
  walk = Walk { stone, from: spot, spot, appraisal: Appraisal { texture: 40 } }
  neighbor = population.release(Larva { ..explorer(), activity: :exploring(walk) })
  (id, rival) = (population.release(explorer()), population.release(explorer()))
  expect population.stick(neighbor, 0) and population.can_stick(id)

  if each(true, false) { population.grow(stone, 0) } else { expect population.stick(rival, 0) }
  before = copy population
  expect not population.can_stick(id) and not population.stick(id, 0) and population == before
}

// Only its appraisal knows of the stone's edge.
test "a walker that found no room at its spot can't be told to stick" {
  var population = Population()
  spot = Spot { x: 30, y: -50 }
  appraisal = Appraisal { texture: 40, crowding: 100 }
  walk = Walk { stone: population.add_stone(), from: spot, spot, appraisal }
  id = population.release(Larva { ..explorer(), activity: :exploring(walk) })
  expect not population.can_stick(id) and not population.stick(id, 0)
}
