// One tick of every larva's search, and the ways that a search can end.
import ../rules/colony { Colony }
import ../rules/larva { Activity, Larva, Swim }
import ../rules/population { Population, carries_on }
import ./clouds
import ./current { Current }
import ./dice { Dice }
import ./drifting { Surroundings }
import ./exploring
import ./manta { Manta }
import ./raft { Raft, are_apart, are_the_same }
import ./stone { Stone }

// No larva is walking on a stone that has gone.
pub spec fn walkers_are_afloat(population: Population, stones: [Stone]) -> Bool {
  every _, larva in population.larvae { has_footing(larva.activity, stones) }
}

spec fn has_footing(activity: Activity, stones: [Stone]) -> Bool {
  if activity is :exploring(walk) {
    any stone in stones { stone.id == walk.stone }
  } else {
    true
  }
}

pub fn move_all(edit population: Population, edit raft: Raft, current: Current, edit dice: Dice) {
  claim carries_on(old population, population)
  claim identical(population.colonies, old population.colonies)
  claim walkers_are_afloat(population, raft.stones)
  claim are_the_same(old raft.stones, raft.stones)
  claim if are_apart(old raft.stones) { are_apart(raft.stones) }

  hearts = clouds.hearts(current)
  around = Surroundings { current, hearts }
  population.advance(
    (id, larva, colonies) => move_one(id, larva, colonies, edit raft, around, edit dice)
  )
  prove walkers_are_afloat(population, old raft.stones)
}

fn move_one(
  id: Int,
  larva: Larva,
  colonies: [Colony],
  edit raft: Raft,
  around: Surroundings,
  edit dice: Dice,
) -> Activity {
  claim are_the_same(old raft.stones, raft.stones)
  claim if are_apart(old raft.stones) { are_apart(raft.stones) }
  claim has_footing(result, old raft.stones)

  match larva.activity {
    :drifting(swim) => {
      landing = try_landing(id, swim, colonies, edit raft, edit dice)
      landing
        else :drifting(drifting.swim_on(id, swim, larva.reserve.share_left(), around, raft.stones))
    }
    :exploring(walk) => {
      edit stone = raft.stone(walk.stone) else panic("a larva is on a stone that has gone")
      exploring.walk_on(id, walk, edit stone, colonies[walk.stone], edit dice)
    }
  }
}

fn try_landing(
  id: Int,
  swim: Swim,
  colonies: [Colony],
  edit raft: Raft,
  edit dice: Dice,
) -> Activity? {
  claim are_the_same(old raft.stones, raft.stones)
  claim if are_apart(old raft.stones) { are_apart(raft.stones) }
  claim if result is some(activity) { has_footing(activity, old raft.stones) }

  for edit stone in raft.stones {
    // Without an element of luck, the oldest larvae would get every foothold.
    if drifting.can_land(swim, stone) and dice.chance(stone.landings.powi(2) * 0.004) {
      stone.landings -= 1
      return :exploring(exploring.land(id, swim.at, stone, colonies[stone.id]))
    }
  }

  none
}

// Ends the search for each larva that's spent or eaten, or that has found a spot that's good
// enough.
pub fn decide_fates(edit population: Population, hunter: Manta?, now: Int) {
  claim carries_on(old population, population)
  claim only_walked_stones_change(old population, population)

  // Only the spent and the eaten are lost, and none of those is left in the water.
  claim before Population.lose(_, id) {
    (old population.larvae).get(id) is some(larva) and is_doomed(larva, hunter)
  }

  claim every id, larva in population.larvae {
    identical((old population.larvae).get(id), some(larva)) and not is_doomed(larva, hunter)
  }

  var doomed = List<Int>(), deciding = List<Int>()
  for id, larva in population.larvae {
    invariant every seen, one in population.larvae {
      _rest.has(seen) or not is_doomed(one, hunter) or doomed.has(seen)
    }

    invariant every listed in doomed {
      population.larvae.get(listed) is some(one) and is_doomed(one, hunter)
    }

    if larva.reserve.energy == 0 or is_eaten(larva, hunter) {
      doomed.push(id)
    } else if larva.activity is :exploring(walk) and exploring.is_deciding(id, walk) {
      deciding.push(id)
    }
  }

  for done, id in doomed {
    invariant every other, larva in population.larvae {
      identical((old population.larvae).get(other), some(larva))
        and if is_doomed(larva, hunter) { doomed[done..].has(other) }
    }

    population.lose(id)
  }

  for id in deciding {
    invariant carries_on(old population, population)
    invariant only_walked_stones_change(old population, population)
    invariant every other, larva in population.larvae {
      identical((old population.larvae).get(other), some(larva)) and not is_doomed(larva, hunter)
    }

    population.settle(id, now)
  }
}

// A colony only changes if a larva was walking on its stone.
pub spec fn only_walked_stones_change(before: Population, after: Population) -> Bool {
  after.colonies.size == before.colonies.size and every stone, was in before.colonies {
    identical(after.colonies[stone], was) or any _, larva in before.larvae { larva.is_on(stone) }
  }
}

spec fn is_doomed(larva: Larva, hunter: Manta?) -> Bool {
  larva.reserve.energy == 0
    or (larva.activity is :drifting(swim) and hunter is some(ray) and ray.swallows(swim.at))
}

// A larva is safe while it's on a stone.
fn is_eaten(larva: Larva, hunter: Manta?) -> Bool {
  hunter is some(ray) and larva.activity is :drifting(swim) and ray.swallows(swim.at)
}
