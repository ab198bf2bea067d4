// Every larva that was ever released, and what has become of it. Other modules decide where larvae
// go, but can only change a Population through these methods, so its rules hold whatever they do.
import ./appraisal { no_room }
import ./colony { Barnacle, Colony, newborn_radius, stays_put }
import ./larva { Activity, Larva, Walk }

// No more are released while this many are in the water, which keeps a tick quick.
pub const most_larvae = 3600

// `larvae` holds those that are drifting or exploring, by id. There's a colony for each stone that
// has ever floated here, and a stone's id is its colony's position.
pub type Population {
  pub readonly larvae: Map<Int, Larva> = Map(),
  pub readonly colonies: List<Colony> = [],
  lost: Int = 0,
  released: Int = 0,
}
  claim @larvae.size + @colonies.sum(home => home.barnacles.size) + @lost == @released
  claim @lost >= 0
  claim @larvae.size <= most_larvae
  claim every id, _ in @larvae { id < @released }
  // A larva gets one chance: no barnacle is still a larva, or is attached in two places.
  claim every home in @colonies {
    every barnacle in home.barnacles { barnacle.id < @released and not @larvae.has(barnacle.id) }
  }
  claim every stone, home in @colonies {
    every index, barnacle in home.barnacles { is_only_at(@colonies, barnacle.id, stone, index) }
  }
  // No barnacle is on record as having settled for less than its standard, unless it was told to.
  claim every home in @colonies {
    every barnacle in home.barnacles {
      barnacle.was_told or barnacle.appraisal.score() >= barnacle.reserve.standard()
    }
  }
  claim every method { carries_on(old self, self) }
  // Only `stick` puts that on a record. `attach` is private, and does the work for it.
  claim every method except [stick, attach] { nobody_is_told(old self, self) }

// What may happen to a population over any length of time.
pub spec fn carries_on(before: Population, after: Population) -> Bool {
  nobody_gets_fussier(before, after)
    and nobody_moves_house(before, after)
    and before.lost <= after.lost
}

spec fn is_only_at(colonies: [Colony], id: Int, stone: Int, index: Int) -> Bool {
  every other_stone, home in colonies {
    every other_index, other in home.barnacles {
      other.id != id or (other_stone == stone and other_index == index)
    }
  }
}

// Each larva is either newly released, or has no more energy and no higher a standard than it had.
spec fn nobody_gets_fussier(before: Population, after: Population) -> Bool {
  before.released <= after.released and every id, now in after.larvae {
    id >= before.released
      or (before.larvae.get(id) is some(was)
        and now.reserve.energy <= was.reserve.energy
        and now.reserve.standard() <= was.reserve.standard())
  }
}

spec fn nobody_moves_house(before: Population, after: Population) -> Bool {
  before.colonies.size <= after.colonies.size
    and every stone, was in before.colonies { stays_put(was, after.colonies[stone]) }
}

// Each barnacle that's on record as told to stick already was.
spec fn nobody_is_told(before: Population, after: Population) -> Bool {
  every stone, home in after.colonies {
    every index, barnacle in home.barnacles {
      not barnacle.was_told or before.colonies.get(stone)?.barnacles.get(index)?.was_told == true
    }
  }
}

spec fn others_are_untouched(before: Map<Int, Larva>, after: Map<Int, Larva>, id: Int) -> Bool {
  every other: Int {
    other == id or identical(after.get(other), before.get(other))
  }
}

pub data Census { drifting: Int, exploring: Int, settled: Int, lost: Int, released: Int }

pub fn Population.new() -> Population { Population {} }

pub fn Population.census(self) -> Census {
  claim result.drifting + result.exploring + result.settled + result.lost == result.released
  claim result.drifting == @larvae.values().count(larva => larva.activity is :drifting(_))
  claim result.settled == @colonies.sum(home => home.barnacles.size)
  claim result.lost == @lost and result.released == @released

  Census {
    drifting: @larvae.count((_, larva) => larva.is_drifting()),
    exploring: @larvae.count((_, larva) => larva.is_exploring()),
    settled: @colonies.sum(home => home.barnacles.size),
    lost: @lost,
    released: @released,
  }
}

// Returns the new stone's id.
pub fn Population.add_stone(edit self) -> Size {
  claim result == old @colonies.size and @colonies.size == result + 1
  claim @colonies[result].barnacles.is_empty()
  claim identical(self, Population { ..old self, colonies: @colonies })

  @colonies.push(Colony())
  @colonies.size - 1
}

// How many more larvae would fit in the water.
pub fn Population.vacancies(self) -> Size { most_larvae - @larvae.size }

// Returns the larva's id.
pub fn Population.release(edit self, larva: Larva) -> ignorable Int {
  proved require @vacancies() > 0
  claim @larvae.size == old @larvae.size + 1
  claim @released == old @released + 1 and @lost == old @lost and @larvae.has(result)
  claim not (old @larvae).has(result) and identical(@larvae[result], larva)
  claim others_are_untouched(old @larvae, @larvae, result) and identical(@colonies, old @colonies)

  @larvae[@released] = larva
  @released += 1
  @released - 1
}

// Has each larva spend a tick's energy, and then do what `next` says.
pub fn Population.advance(edit self, next: fn(Int, Larva, [Colony]) -> Activity) {
  claim every id, was in old @larvae {
    @larvae.get(id) is some(now)
      and (now.reserve.energy < was.reserve.energy or now.reserve.energy == 0)
  }

  claim identical(self, Population { ..old self, larvae: @larvae })

  for id, edit larva in @larvae {
    larva.reserve.spend(larva.effort())
    larva.activity = next(id, larva, @colonies)
  }
}

pub fn Population.lose(edit self, id: Int) {
  claim not @larvae.has(id) and @released == old @released
  claim others_are_untouched(old @larvae, @larvae, id) and identical(@colonies, old @colonies)

  if @larvae.swap_remove(id) is not none { @lost += 1 }
}

pub fn Population.grow(edit self, stone: Size, index: Size) {
  claim identical(self, Population { ..old self, colonies: @colonies })

  @colonies[stone].grow(index)
}

// ## Attaching
//
// A walker either settles by its own choice, or is told to stick. Either way it attaches at the
// spot that it appraised, which is at the end of its stride.

// Attaches a walker if its spot meets its standard and is clear. Returns whether it did.
pub fn Population.settle(edit self, id: Int, now: Int) -> ignorable Bool {
  claim result == has_found_its_place(old self, id)
  claim if result {
    has_attached(old self, self, id, now, false)
  } else {
    identical(self, old self)
  }

  claim only_one_changes(old self, self, id)

  @attach(id, now, was_told: false)
}

// Attaches a walker whatever its standard, if its spot has room. Returns whether it did.
pub fn Population.stick(edit self, id: Int, now: Int) -> Bool {
  claim result == has_room_to_stick(old self, id)
  claim if result { has_attached(old self, self, id, now, true) } else { identical(self, old self) }
  claim only_one_changes(old self, self, id)

  @can_stick(id) and @attach(id, now, was_told: true)
}

// A neighbor may have settled or grown since the walker appraised its spot.
pub fn Population.can_stick(self, id: Int) -> Bool {
  claim result == has_room_to_stick(self, id)

  @larvae.get(id)?.activity is some(:exploring(walk))
    and walk.appraisal.found_room()
    and @colonies[walk.stone].is_clear(walk.spot, newborn_radius)
}

fn Population.attach(edit self, id: Int, now: Int, was_told: Bool) -> Bool {
  Larva { reserve, activity } = @larvae.get(id) else return false
  :exploring(Walk { stone, spot, appraisal, .. }) = activity else return false
  if not was_told and appraisal.score() < reserve.standard() { return false }

  newcomer = Barnacle { id, spot, reserve, appraisal, settled_at: now, was_told }
  if not @colonies[stone].attach(newcomer) { return false }
  _ = @larvae.swap_remove(id)
  true
}

// It's walking, its spot meets its standard, and no shell is in the way there now.
spec fn has_found_its_place(population: Population, id: Int) -> Bool {
  population.larvae.get(id) is some(Larva { reserve, activity: :exploring(walk) })
    and walk.appraisal.score() >= reserve.standard()
    and population.colonies.get(walk.stone) is some(neighbors)
    and neighbors.is_clear(walk.spot, newborn_radius)
}

// It's walking, it found room at its spot, and no shell is in the way there now. Nothing here
// depends on its standard or on how long it has looked.
pub spec fn has_room_to_stick(population: Population, id: Int) -> Bool {
  population.larvae.get(id) is some(Larva { activity: :exploring(walk), .. })
    and walk.appraisal.crowding < no_room
    and population.colonies.get(walk.stone) is some(neighbors)
    and neighbors.is_clear(walk.spot, newborn_radius)
}

// The walker is no longer a larva, but the newest barnacle on its stone. It has the spot, the
// reserve and the appraisal that it had.
pub spec fn has_attached(
  before: Population,
  after: Population,
  id: Int,
  now: Int,
  was_told: Bool,
) -> Bool {
  before.larvae.get(id) is some(was)
    and was.activity is :exploring(walked)
    and not after.larvae.has(id)
    and after.colonies[walked.stone].barnacles
      == before.colonies[walked.stone].barnacles + [
        Barnacle {
          id,
          spot: walked.spot,
          reserve: was.reserve,
          appraisal: walked.appraisal,
          settled_at: now,
          was_told,
          radius: newborn_radius,
        },
      ]
}

// No other larva has changed, and nor has the colony of any stone but the one that it was on.
pub spec fn only_one_changes(before: Population, after: Population, id: Int) -> Bool {
  others_are_untouched(before.larvae, after.larvae, id)
    and after.released == before.released
    and after.lost == before.lost
    and after.colonies.size == before.colonies.size
    and every stone, home in before.colonies {
      identical(after.colonies[stone], home)
        or (before.larvae.get(id) is some(was) and was.is_on(stone))
    }
}
