import shading { direction }
import ./sea { Sea, crowd }

// The tests of a stone's edge take these for the limits of its shape.
const smallest_radius: F32 = 8.5
pub const largest_radius: F32 = 15

pub fn lumpiest(radius: F32, edit luck: Dice) -> Pumice {
  Pumice {
    ..Pumice(radius, edit luck),
    two_lobes: luck.direction() * 0.14,
    three_lobes: luck.direction() * 0.075,
    five_lobes: luck.direction() * 0.025,
  }
}

test "no stone in a sea is larger, smaller or lumpier than the tests of its edge allow for" {
  set_time_limit(2m)
  var luck = Dice(1), sea = Sea(each(1..=20), 1.6)
  crowd(edit sea)
  limit = lumpiest(largest_radius, edit luck)
  for stone in sea.raft.stones {
    shape = stone.pumice
    expect smallest_radius <= shape.radius <= largest_radius
    expect shape.two_lobes.length() < limit.two_lobes.length() + 1e-6
    expect shape.three_lobes.length() < limit.three_lobes.length() + 1e-6
    expect shape.five_lobes.length() < limit.five_lobes.length() + 1e-6
  }

  // A larva lands from just outside the edge, and a spot can't be any farther out than this.
  expect limit.bound() + 1 < from_grains(spot_at(vec2(1000, 0)).x)
}

// Keeping stones apart only keeps their shells apart if no shell hangs over an edge.
test "a shell that's as large as its clearance allows stays inside the edge" (seed: u16) {
  var luck = Dice(seed)
  for _ in 0..20 {
    // This is as lumpy as a stone can be, so its edge slants the most.
    shape = lumpiest(luck.between(smallest_radius, largest_radius), edit luck)
    outward = luck.direction()
    center = outward * (shape.rim(outward) - luck.between(0.5, 3))
    radius = min(shape.clearance(center), from_grains(colony.largest_radius))
    expect radius > 0.3
    for k in 0..63 {
      expect shape.outside(center + direction(F32(k) / 10) * radius) < 0
    }
  }
}
