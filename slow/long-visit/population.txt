
// long-visit.sh adds these to its copy of rules/population.stet.

pub fn Population.stage_barnacle(edit self, stone: Size, spot: colony.Spot, energy: reserve.Energy) {
  grown = Barnacle {
    id: @released,
    spot,
    reserve: reserve.Reserve(energy, 0),
    appraisal: appraisal.Appraisal { texture: 20 + energy / 100 },
    radius: 50 + energy / 50,
  }

  if @colonies[stone].attach(grown) { @released += 1 }
}

pub fn Population.stage_losses(edit self, count: Size) {
  @lost += count
  @released += count
}

// A stone that has a walker on it can't go.
pub fn Population.stage_no_walkers(edit self) {
  @lost += @larvae.count((_, larva) => larva.is_exploring())
  @larvae.retain((_, larva) => larva.is_drifting())
}
