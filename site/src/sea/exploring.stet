// How a larva lands on a stone, walks around it, and gives up on it.
import shading { Vec2, direction }
import ../rules/appraisal { Appraisal, Percent, Senses, appraise }
import ../rules/colony { Colony, Spot, newborn_radius }
import ../rules/larva { Activity, Swim, Walk }
import ./dice { Dice }
import ./pumice { from_grains, point_of, spot_at }
import ./clouds
import ./stone { Stone }
import ./tick

const stride_ticks = 24
const stride_length: F32 = 0.85

// After leaving a stone, a larva won't try another for this long.
const shy_ticks = 7 * tick.per_second

// A larva feels that it has all the room that it needs once a shell could have this radius.
const ample_room: F32 = 1.5

// The larva climbs aboard with its first stride.
pub fn land(id: Int, at: Vec2, stone: Stone, colony: Colony) -> Walk {
  from = stone.from_sea(at)
  outward = from.normalize_or_zero()
  spot = spot_at(outward * (stone.pumice.rim(outward) - stride_length))
  Walk { stone: stone.id, from: spot_at(from), spot, appraisal: judge(id, spot, stone, colony) }
}

pub fn walk_on(
  id: Int,
  walk: Walk,
  edit stone: Stone,
  colony: Colony,
  edit dice: Dice,
) -> Activity {
  claim if result is :exploring(next) { next.stone == walk.stone or next.stone == stone.id }
  claim identical(stone, Stone { ..old stone, trail: stone.trail })

  if not has_arrived(walk) { return :exploring(Walk { ..walk, ticks: walk.ticks + 1 }) }

  // The first stride begins in the water, which keeps no footprints.
  if walk.ticks > stride_ticks { stone.trail.tread(id, walk.from, walk.spot) }
  if walk.ticks > patience(id) { return :drifting(take_off(id, walk, stone)) }

  // It feels ahead with each of its two feelers, and follows the one that finds the better spot.
  left = stride(id, walk, dice.between(-0.8, 0), stone, colony)
  right = stride(id, walk, dice.between(0, 0.8), stone, colony)
  preference = left.appraisal.score() - right.appraisal.score() + dice.whole(-12, 13)
  :exploring(if preference > 0 { left } else { right })
}

// A larva looks around for a while before it will consider staying, and then considers each spot
// that it reaches, as long as a shell would fit there.
pub fn is_deciding(id: Int, walk: Walk) -> Bool {
  has_arrived(walk) and walk.ticks > patience(id) / 3 and walk.appraisal.found_room()
}

fn patience(id: Int) -> Int { (10 + id % 15) * tick.per_second }

fn has_arrived(walk: Walk) -> Bool { walk.ticks % stride_ticks == stride_ticks - 1 }

fn take_off(id: Int, walk: Walk, stone: Stone) -> Swim {
  Swim {
    at: place(walk, stone),
    heading: heading(walk).rotate(stone.facing),
    cloud: id % clouds.count,
    shy_for: shy_ticks,
  }
}

fn stride(id: Int, walk: Walk, turn: F32, stone: Stone, colony: Colony) -> Walk {
  (here, step) = (point_of(walk.spot), direction(turn) * stride_length)
  ahead = here + step.rotate(heading(walk))
  inward = here - step.rotate(here.normalize_or_zero())
  spot = spot_at(if stone.pumice.outside(ahead) < -0.6 { ahead } else { inward })
  appraisal = judge(id, spot, stone, colony)
  Walk { stone: stone.id, from: walk.spot, spot, appraisal, ticks: walk.ticks + 1 }
}

pub fn judge(id: Int, spot: Spot, stone: Stone, colony: Colony) -> Appraisal {
  appraise(Senses {
    roughness: (stone.pumice.roughness(point_of(spot)) * 100).to_int_clamped(0, 100),
    mates: colony.count_mates(spot, newborn_radius),
    footprints: stone.trail.count_near(spot, id),
    room: room_at(spot, stone, colony),
  })
}

fn room_at(spot: Spot, stone: Stone, colony: Colony) -> Percent {
  point = point_of(spot)
  var gap = stone.pumice.clearance(point)
  for barnacle in colony.barnacles {
    gap = min(gap, (point_of(barnacle.spot) - point).length() - from_grains(barnacle.radius))
  }

  if gap < from_grains(newborn_radius) { return 0 }
  (gap / ample_room * 100).to_int_clamped(0, 100)
}

// Where in the sea the larva is, partway through its stride.
pub fn place(walk: Walk, stone: Stone) -> Vec2 {
  progress = F32(walk.ticks % stride_ticks + 1) / F32(stride_ticks)
  stone.to_sea(point_of(walk.from).mix(point_of(walk.spot), progress))
}

// The way that it faces, in the stone's frame.
pub fn heading(walk: Walk) -> Vec2 {
  (point_of(walk.spot) - point_of(walk.from)).normalize() else direction(0)
}
