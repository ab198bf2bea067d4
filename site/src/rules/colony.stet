// The barnacles on one stone. Lengths are whole numbers of grains, measured from the stone's center
// and along its own axes, so a spot stays the same however the stone moves and turns.
import ./appraisal { Appraisal }
import ./reserve { Reserve }

pub const newborn_radius = 42
pub const largest_radius = 170

// Two barnacles can breed across a gap as wide as this between their shells.
pub const mating_reach = 130

pub type Coordinate = Int where -2000 <= it <= 2000
pub type Radius = Int where newborn_radius <= it <= largest_radius

pub data Spot { x: Coordinate, y: Coordinate }

// `id` is the larva's. `reserve` and `appraisal` record the moment that it chose this spot, which
// was at the tick `settled_at`. If it `was_told` to stick, the choice was the viewer's.
pub data Barnacle {
  id: Int,
  spot: Spot,
  reserve: Reserve,
  appraisal: Appraisal,
  settled_at: Int = 0,
  was_told: Bool = false,
  radius: Radius = newborn_radius,
}

pub type Colony { pub readonly barnacles: List<Barnacle> = [] }
  // No shell ever overlaps another.
  claim every i, a in @barnacles {
    every j, b in @barnacles { i == j or not overlap(a, b) }
  }
  claim every method { stays_put(old self, self) }

spec fn overlap(a: Barnacle, b: Barnacle) -> Bool { would_overlap(a.spot, a.radius, b) }

// Whether a shell of this radius, on this spot, would overlap another.
spec fn would_overlap(spot: Spot, radius: Int, other: Barnacle) -> Bool {
  (across, down, reach) = (spot.x - other.spot.x, spot.y - other.spot.y, radius + other.radius)
  across * across + down * down < reach * reach
}

// Each barnacle that was there before is still there, on the same spot and with the same record of
// its choice. Only its shell may have changed, and that never shrinks.
pub spec fn stays_put(before: Colony, after: Colony) -> Bool {
  before.barnacles.size <= after.barnacles.size and every i, was in before.barnacles {
    now = after.barnacles[i]
    now == Barnacle { ..was, radius: now.radius } and now.radius >= was.radius
  }
}

pub fn Spot.is_within(self, distance: Int, other: Spot) -> Bool {
  (across, down) = (@x - other.x, @y - other.y)
  across * across + down * down < distance * distance
}

pub fn Colony.new() -> Colony { Colony {} }

// Whether no shell is in the way now. This knows nothing of the stone's edge.
pub fn Colony.is_clear(self, spot: Spot, radius: Radius) -> Bool {
  claim result == every other in @barnacles { not would_overlap(spot, radius, other) }

  not @barnacles.any(other => spot.is_within(radius + other.radius, other.spot))
}

// Returns false if another shell is in the way.
pub fn Colony.attach(edit self, newcomer: Barnacle) -> Bool {
  claim result == every other in old @barnacles { not overlap(newcomer, other) }
  claim if result { @barnacles == old @barnacles + [newcomer] } else { identical(self, old self) }

  if not @is_clear(newcomer.spot, newcomer.radius) { return false }
  @barnacles.push(newcomer)
  true
}

// Widens one shell by a grain, unless it would press into a neighbor.
pub fn Colony.grow(edit self, index: Size) {
  require index < @barnacles.size
  spec was = old @barnacles[index]
  spec has_space = was.radius < largest_radius and every i, other in old @barnacles {
    i == index or not would_overlap(was.spot, was.radius + 1, other)
  }

  claim @barnacles.size == old @barnacles.size
  claim @barnacles[index].radius == was.radius + if has_space { 1 } else { 0 }
  claim every i, other in old @barnacles { i == index or @barnacles[i] == other }

  (spot, wider) = (@barnacles[index].spot, @barnacles[index].radius + 1)
  if wider > largest_radius { return }
  for i, other in @barnacles {
    if i != index and spot.is_within(wider + other.radius, other.spot) { return }
  }

  @barnacles[index].radius = wider
}

// How many barnacles a shell of this size could breed with. One on the very spot isn't counted,
// since that's the shell itself.
pub fn Colony.count_mates(self, spot: Spot, radius: Radius) -> Size {
  claim result == @barnacles.count(
    other => other.spot != spot and would_overlap(spot, radius + mating_reach, other)
  )

  @barnacles.count(
    other => spot.is_within(radius + other.radius + mating_reach, other.spot) and other.spot != spot
  )
}
