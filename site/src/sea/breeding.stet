// Each night, every grown barnacle that has a mate within reach lets go a brood of larvae. A lonely
// one never does.
import ../rules/colony { Barnacle, Colony }
import ../rules/larva { Swim }
import ./day
import ./dice { Dice }
import ./pumice { point_of }
import ./stone { Stone }
import ./tick

const ticks_to_mature = 20 * tick.per_second

// Hatchlings have to swim for a while before they can land, which spreads them to other stones.
const ticks_before_landing = 14 * tick.per_second

// The larvae that hatch from this stone at this tick, and set off for `cloud`.
pub fn hatchlings(
  stone: Stone,
  colony: Colony,
  ticks: Int,
  cloud: Size,
  edit dice: Dice,
) -> List<Swim> {
  claim result.size
    == colony.barnacles.sum(
      parent => if is_due(parent, stone, ticks)
          and colony.count_mates(parent.spot, parent.radius) > 0 {
        parent.radius / 22
      } else {
        0
      }
    )

  // A barnacle that's alone on its stone never breeds.
  claim if colony.barnacles.size <= 1 { result.is_empty() }

  var brood = List<Swim>()
  for parent in colony.barnacles {
    if not is_due(parent, stone, ticks) or colony.count_mates(parent.spot, parent.radius) == 0 {
      continue
    }

    // A larger shell holds more eggs.
    for _ in 0..parent.radius / 22 {
      at = stone.to_sea(point_of(parent.spot)) + dice.scatter(0.1)
      brood.push(Swim {
        at,
        heading: dice.direction(),
        cloud,
        shy_for: ticks_before_landing,
        depth: 0.7,
      })
    }
  }

  brood
}

// The stones take turns after nightfall, and on each the hatching spreads out from the middle.
fn is_due(parent: Barnacle, stone: Stone, ticks: Int) -> Bool {
  delay = stone.id % 5 * 5 * tick.per_second + (parent.spot.x.abs() + parent.spot.y.abs()) / 6
  day.ticks_since_nightfall(ticks) == delay and ticks - parent.settled_at >= ticks_to_mature
}
