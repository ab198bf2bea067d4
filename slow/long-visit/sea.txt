
// long-visit.sh adds these to its copy of sea/sea.stet.

// This many stones have sailed, and the four that are afloat are full.
pub fn Sea.stage_visit(edit self, sailed: Size) {
  @population.stage_no_walkers()
  for _ in 0..sailed {
    @stage_mosaic(0)
    @send_on(@raft.stones[0].id)
    @raft.stones[0].at = vec2(1000, 0)
    @raft.stones[0].afloat_until = -1  // No tick passes here.
    @move_stones(Vec2.zero())
    @population.stage_losses(3000)
  }

  for index, (place, _) in first_stones {
    @stage_mosaic(index)
    edit stone = @raft.stones[index]
    (stone.at, stone.depth, stone.ticks_full) = (place * @current.extent, 0, 0)
  }
}

// Large shells go first, and smaller ones fill the gaps.
fn Sea.stage_mosaic(edit self, index: Size) {
  (id, ground) = (@raft.stones[index].id, copy @raft.stones[index].pumice)
  for k in 0..3000 {
    point = vec2(@dice.between(-1, 1), @dice.between(-1, 1)) * ground.bound()
    energy = 5000 * 200 / (200 + k)
    if ground.clearance(point) > pumice.from_grains(50 + energy / 50) {
      @population.stage_barnacle(id, pumice.spot_at(point), energy)
    }
  }
}
