// The larvae that found a stone before the viewer came, so that there's a colony to see at once.
import ../rules/larva { Larva, Walk }
import ../rules/population { Population }
import ../rules/reserve { Reserve, full_energy }
import ./dice { Dice }
import ./exploring
import ./growing
import ./pumice { spot_at }
import ./stone { Stone }
import ./tick

const long_ago = -60 * tick.per_second

// Someone has to be first on a bare stone, so these are easier to please than most.
const fussiness = 45

// Each visitor is more tired than the last. They choose by the usual rule, and those that turn
// their spot down are still walking when the page opens.
pub fn visit(edit population: Population, stone: Stone, visitors: Size, edit dice: Dice) {
  claim population.colonies.size == old population.colonies.size
  claim every id, larva in population.larvae {
    larva.is_on(stone.id) or identical((old population.larvae).get(id), some(larva))
  }

  favorite = dice.direction() * (stone.pumice.radius * 0.35)
  for k in 0..visitors {
    point = favorite + dice.scatter(F32(visitors).sqrt() * 0.4)
    if stone.pumice.outside(point) > -1.5 { continue }

    spot = spot_at(point)
    walk = Walk {
      stone: stone.id,
      from: spot_at(point + dice.direction()),
      spot,
      appraisal: exploring.judge(k, spot, stone, population.colonies[stone.id]),
      ticks: dice.whole(0, tick.per_second),
    }

    if not walk.appraisal.found_room() or population.vacancies() == 0 { continue }
    energy = full_energy * 9 / 10 - full_energy * 4 / 5 * k / visitors
    id = population.release(Larva {
      reserve: Reserve(energy, fussiness),
      activity: :exploring(walk),
    })

    population.settle(id, long_ago)
    for _ in 0..12 { growing.grow_all(edit population, stone) }
  }
}
