// Picks out one larva or barnacle, and finds out how its search is going.
import shading { Vec2 }
import ../rules/appraisal { Appraisal }
import ../rules/colony { Barnacle }
import ../rules/larva { Larva }
import ../rules/reserve { Reserve }
import ./pumice { from_grains, point_of }
import ./sea { Sea }

const larva_radius: F32 = 0.6

// An appraisal is as the larva made it, but `can_stick` says whether a shell would fit there now.
pub type Stage = drifting | exploring(Appraisal, can_stick: Bool) | settled(Appraisal, mates: Size)

// A circle in the sea that holds a larva or a barnacle.
pub data Outline { at: Vec2, radius: F32 }

// There's no `outline` once its stone has sailed on. Only a barnacle `was_told` to stick.
pub data Portrait { stage: Stage, reserve: Reserve, outline: Outline?, was_told: Bool = false }

// This is none if the larva has been lost.
pub fn of(id: Int, sea: Sea) -> Portrait? {
  if sea.population.larvae.get(id) is some(larva) { return of_larva(id, larva, sea) }
  for stone, colony in reverse sea.population.colonies {
    barnacle = colony.barnacles.first_where(barnacle => barnacle.id == id) else continue
    stage =
      Stage.settled(barnacle.appraisal, mates: colony.count_mates(barnacle.spot, barnacle.radius))
    return Portrait {
      stage,
      reserve: barnacle.reserve,
      outline: outline_of(barnacle, stone, sea),
      was_told: barnacle.was_told,
    }
  }

  none
}

fn of_larva(id: Int, larva: Larva, sea: Sea) -> Portrait {
  stage: Stage = if larva.activity is :exploring(walk) {
    :exploring(walk.appraisal, can_stick: sea.population.can_stick(id))
  } else {
    :drifting
  }

  Portrait {
    stage,
    reserve: larva.reserve,
    outline: Outline { at: sea.pose(larva).0, radius: larva_radius },
  }
}

fn outline_of(barnacle: Barnacle, stone: Size, sea: Sea) -> Outline? {
  afloat = try sea.raft.stone(stone)
  Outline { at: afloat.to_sea(point_of(barnacle.spot)), radius: from_grains(barnacle.radius) }
}

// The id of the larva or barnacle that's nearest to a place, if any is in sight and within
// reach of it.
pub fn nearest(sea: Sea, to: Vec2, reach: F32) -> Int? {
  var gaps = List<(Int, F32)>()
  for id, larva in sea.population.larvae {
    if is_hidden(larva, sea) { continue }
    gaps.push((id, (sea.pose(larva).0 - to).length() - larva_radius))
  }

  for stone in sea.raft.stones {
    for barnacle in sea.population.colonies[stone.id].barnacles {
      distance = (point_of(barnacle.spot) - stone.from_sea(to)).length()
      gaps.push((barnacle.id, distance - from_grains(barnacle.radius)))
    }
  }

  (id, gap) = try gaps.min_by(candidate => candidate.1)
  if gap < reach { id } else { none }
}

fn is_hidden(larva: Larva, sea: Sea) -> Bool {
  :drifting(swim) = larva.activity else return false
  swim.depth >= 1
    or (swim.passes_under_stones() and sea.raft.stones.any(stone => stone.covers(swim.at)))
}

// A larva that has its choice ahead of it: the freshest one that's on a stone, or else the freshest
// of all.
pub fn worth_following(sea: Sea, other_than: Int?) -> Int? {
  ranked = sea.population.larvae.map(
    (id, larva) => (id != other_than, larva.is_exploring(), larva.reserve.energy, id)
  )
  ranked.max().map(best => best.3)
}
