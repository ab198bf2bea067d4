// A larva's store of energy, and the standard that it can afford to hold out for. A larva doesn't
// feed, so nothing here puts energy back.

pub const full_energy = 6000

pub type Energy = Int where 0 <= it <= full_energy

// How good a spot is, or how good it has to be.
pub type Score = Int where 0 <= it <= 100

// `fussiness` is the standard that this larva would have on a full store.
pub type Reserve { pub readonly energy: Energy, pub readonly fussiness: Score }
  claim every method { @energy <= old @energy and @standard() <= old @standard() }

pub fn Reserve.new(energy: Energy, fussiness: Score) -> Reserve { Reserve { energy, fussiness } }

// The lowest score that the larva would settle for.
pub fn Reserve.standard(self) -> Score {
  claim if @energy == full_energy { result == @fussiness }
  claim if @energy == 0 { result == 0 }

  @fussiness * @energy / full_energy
}

pub fn Reserve.spend(edit self, amount: Size) {
  claim @energy == max(old @energy - amount, 0) and @fussiness == old @fussiness

  @energy = max(@energy - amount, 0)
}

// How much of a full store is left, from 0.0 to 1.0.
pub fn Reserve.share_left(self) -> F32 { F32(@energy) / F32(full_energy) }

// These go with the colors that a larva is drawn in: gold, coral and violet.
pub type Mood = fresh | tiring | desperate

pub fn Reserve.mood(self) -> Mood {
  if @share_left() > 0.57 { return :fresh }
  if @share_left() > 0.28 { :tiring } else { :desperate }
}

// Of two larvae with the same temperament, the more tired one is never the harder to please.
pub proof fn tiredness_never_raises_a_standard(fresher: Reserve, more_tired: Reserve) {
  require more_tired.fussiness == fresher.fussiness and more_tired.energy <= fresher.energy
  claim more_tired.standard() <= fresher.standard()
}
