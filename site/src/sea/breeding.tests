import shading { Vec2 }
import ../rules/appraisal { Appraisal }
import ../rules/colony { Coordinate, Spot }
import ../rules/reserve { Reserve }
import ./pumice { Pumice }

// The second of each birth, in a day, on a stone that has a row of barnacles at these places.
fn births(places: [Coordinate], settled_at: Int = 0) -> List<Int> {
  var luck = Dice(1), row = Colony(), seconds = List<Int>()
  for x in places {
    expect row.attach(Barnacle {
      id: 0,
      spot: Spot { x, y: 0 },
      reserve: Reserve(1, 1),
      appraisal: Appraisal {},
      settled_at,
      radius: 66,
    })
  }

  rock = Stone { id: 0, pumice: Pumice(10, edit luck), at: Vec2.zero() }
  for ticks in 0..150 * 60 {
    for _ in hatchlings(rock, row, ticks, 0, edit luck) { seconds.push(ticks / 60) }
  }

  seconds
}

test "two neighbors each have one brood a day, after dark" {
  expect births([0, 200]) == [56, 56, 56, 56, 56, 56]
  expect day.sun_height(56 * 60) < 0
}

test "barnacles that are out of each other's reach have none" { expect births([0, 300]).is_empty() }

test "barnacles that settled at dusk are too young that night" {
  expect births([0, 200], settled_at: 45 * 60).is_empty()
}
