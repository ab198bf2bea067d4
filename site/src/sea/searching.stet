// One tick of every larva's search, and the ways that a search can end.
import ../rules/larva { Activity, Larva, Swim }
import ../rules/population { Population, carries_on }
import ./clouds
import ./current { Current }
import ./dice { Dice }
import ./drifting { Surroundings }
import ./exploring
import ./manta { Manta }
import ./raft { Raft, are_apart, are_the_same }

pub fn move_all(edit population: Population, edit raft: Raft, current: Current, edit dice: Dice) {
  claim carries_on(old population, population)
  claim are_the_same(old raft.stones, raft.stones)
  claim if are_apart(old raft.stones) { are_apart(raft.stones) }

  hearts = clouds.hearts(current)
  around = Surroundings { current, hearts }
  population.advance((id, larva, colonies) => match larva.activity {
    :drifting(swim) => {
      landing = try_landing(swim, edit raft, edit dice)
      landing
        else :drifting(drifting.swim_on(id, swim, larva.reserve.share_left(), around, raft.stones))
    }
    :exploring(walk) => {
      edit stone = raft.stone(walk.stone) else panic("a larva is on a stone that has gone")
      exploring.walk_on(id, walk, edit stone, colonies[walk.stone], edit dice)
    }
  })
}

fn try_landing(swim: Swim, edit raft: Raft, edit dice: Dice) -> Activity? {
  for edit stone in raft.stones {
    // Without an element of luck, the oldest larvae would get every foothold.
    if drifting.can_land(swim, stone) and dice.chance(stone.landings.powi(2) * 0.004) {
      stone.landings -= 1
      return :exploring(exploring.land(swim.at, stone))
    }
  }

  none
}

// Ends the search for each larva that's spent or eaten, or that has found a spot that's good
// enough.
pub fn decide_fates(edit population: Population, hunter: Manta?, now: Int) {
  claim carries_on(old population, population)

  var doomed = List<Int>(), deciding = List<Int>()
  for id, larva in population.larvae {
    if larva.reserve.energy == 0 or is_eaten(larva, hunter) {
      doomed.push(id)
    } else if larva.activity is :exploring(walk) and exploring.is_deciding(id, walk) {
      deciding.push(id)
    }
  }

  for id in doomed { population.lose(id) }
  for id in deciding { population.settle(id, now) }
}

// A larva is safe while it's on a stone.
fn is_eaten(larva: Larva, hunter: Manta?) -> Bool {
  hunter is some(ray) and larva.activity is :drifting(swim) and ray.swallows(swim.at)
}
