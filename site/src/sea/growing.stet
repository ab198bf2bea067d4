// How barnacles grow. One that settled with energy to spare grows larger.
import ../rules/colony { Barnacle }
import ../rules/population { Population, carries_on }
import ../rules/reserve { full_energy }
import ./pumice { from_grains, point_of }
import ./stone { Stone }

pub const ticks_per_grain = 12

// Widens each shell on this stone by a grain, if it has further to grow and room to do it.
pub fn grow_all(edit population: Population, stone: Stone) {
  claim carries_on(old population, population)
  claim population.colonies.size == old population.colonies.size
  claim every id, was in old population.colonies {
    id == stone.id or identical(population.colonies[id], was)
  }

  for index in 0..population.colonies[stone.id].barnacles.size {
    if wants_to_grow(population.colonies[stone.id].barnacles[index], stone) {
      population.grow(stone.id, index)
    }
  }
}

fn wants_to_grow(barnacle: Barnacle, stone: Stone) -> Bool {
  full_radius = 55 + 125 * barnacle.reserve.energy / full_energy
  barnacle.radius < full_radius
    and from_grains(barnacle.radius + 1) <= stone.pumice.clearance(point_of(barnacle.spot))
}
