// Checks of the rules that measure a sea for themselves, and lean on none of its proofs.
import shading { Vec2, direction }
import ../rules/colony { Barnacle }
import ../rules/population { Population }
import ../sea/geometry { is_within }
import ../sea/pumice { from_grains, point_of }
import ../sea/sea { Sea, visitors }
import ../sea/stone { Stone }

pub fn expect_rules_kept(before: Population, after: Population) {
  for id, was in before.larvae {
    now = after.larvae.get(id) else continue
    expect now.reserve.energy < was.reserve.energy
      and now.reserve.standard() <= was.reserve.standard()
  }

  for stone, colony in before.colonies {
    for index, was in colony.barnacles {
      now = after.colonies[stone].barnacles[index]
      expect Barnacle { ..now, radius: was.radius } == was
    }
  }

  census = after.census()
  expect census.drifting + census.exploring + census.settled + census.lost == census.released
}

pub fn expect_shells_inside_edges(sea: Sea) {
  for stone in sea.raft.stones {
    for barnacle in sea.population.colonies[stone.id].barnacles {
      for k in 0..32 {
        rim = point_of(barnacle.spot) + direction(F32(k) * 0.2) * from_grains(barnacle.radius)
        expect stone.pumice.outside(rim) <= 0
      }
    }
  }
}

// The proofs keep stones apart by an estimate of their edges. This measures the shells themselves,
// where they lie in the sea.
pub fn expect_shells_apart(sea: Sea) {
  shells = sea.raft.stones.flat_map(
    stone => sea.population.colonies[stone.id].barnacles.map(
      barnacle => (stone.to_sea(point_of(barnacle.spot)), from_grains(barnacle.radius))
    )
  )

  for index, (at, radius) in shells {
    expect shells[..index].all(
      ((other, its_radius)) => (at - other).length() > radius + its_radius - 0.001
    )
  }
}

// This is quick enough for every tick. It returns how many pairs of shells it had to measure.
pub fn expect_no_clash_between_stones(sea: Sea) -> ignorable Int {
  var measured = 0
  for index, a in sea.raft.stones {
    // A stone that's rising may pass under the others, so it has to be bare.
    if a.depth > 0 {
      expect sea.population.colonies[a.id].barnacles.is_empty() and visitors(sea, a.id) == 0
    }

    for b in sea.raft.stones[..index] {
      if not is_within(a.pumice.bound() + b.pumice.bound(), a.at, b.at) { continue }
      theirs = shells_facing(a, b, sea)
      for (at, radius) in shells_facing(b, a, sea) {
        expect theirs.all(((other, its_radius)) => not is_within(radius + its_radius, at, other))
        measured += theirs.size
      }
    }
  }

  measured
}

// A stone's shells that could be near enough to touch those of another stone.
fn shells_facing(other: Stone, stone: Stone, sea: Sea) -> List<(Vec2, F32)> {
  (center, near) = (stone.from_sea(other.at), other.pumice.bound() + 2)
  sea.population.colonies[stone.id].barnacles
    .filter(barnacle => is_within(near, center, point_of(barnacle.spot)))
    .map(barnacle => (stone.to_sea(point_of(barnacle.spot)), from_grains(barnacle.radius)))
}
