import shading { direction }

// Keeping stones apart only keeps their shells apart if no shell hangs over an edge.
test "a shell that's as large as its clearance allows stays inside the edge" (seed: u16) {
  var luck = Dice(seed)
  for _ in 0..20 {
    // This is as lumpy as a stone can be, so its edge slants the most.
    shape = Pumice {
      ..Pumice(luck.between(8.5, 15), edit luck),
      two_lobes: luck.direction() * 0.14,
      three_lobes: luck.direction() * 0.075,
    }

    outward = luck.direction()
    center = outward * (shape.rim(outward) - luck.between(0.5, 3))
    radius = min(shape.clearance(center), from_grains(colony.largest_radius))
    expect radius > 0.3
    for k in 0..63 {
      expect shape.outside(center + direction(F32(k) / 10) * radius) < 0
    }
  }
}
