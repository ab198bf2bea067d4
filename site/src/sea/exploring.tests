import shading { vec2 }
import ../rules/colony { Barnacle }
import ../rules/reserve { Reserve }
import ./pumice { Pumice }

const middle = Spot { x: 0, y: 0 }

fn bare_stone(seed: Int = 5) -> Stone {
  var luck = Dice(seed)
  Stone { id: 0, pumice: Pumice(9, edit luck), at: vec2(20, -10), facing: direction(1) }
}

test "a larva heeds other larvae's footprints until they wash off, but not its own" {
  var rock = bare_stone()
  rock.trail.tread(7, middle, Spot { x: 100, y: 0 })
  rock.trail.tread(7, middle, Spot { x: 300, y: 0 })
  expect judge(7, middle, rock, Colony()).footprints == 0
  expect judge(8, middle, rock, Colony()).footprints == 2

  for _ in 0..25 * tick.per_second { rock.trail.step() }
  expect judge(8, middle, rock, Colony()).footprints == 0
}

test "a larva wants a neighbor within reach, but not underfoot" {
  var neighbors = Colony()
  expect neighbors.attach(Barnacle {
    id: 0,
    spot: middle,
    reserve: Reserve(1, 1),
    appraisal: Appraisal {},
  })

  [on_top, tight, near, far] = [0, 90, 200, 300].map(
    x => judge(1, Spot { x, y: 0 }, bare_stone(), neighbors)
  ) else panic("four spots")
  expect on_top.score() == 0
  expect tight.company > 0 and tight.crowding > 20
  expect near.company > 0 and near.crowding == 0
  expect far.company == 0
}

test "a walker stays on the stone, leaves footprints, and swims off in the end" (seed: u8) {
  var rock = bare_stone(seed), luck = Dice(seed)
  outward = luck.direction()
  edge = rock.to_sea(outward * rock.pumice.rim(outward))
  var doing = Activity.exploring(land(seed, edge, rock, Colony()))
  for _ in 0..25 * tick.per_second {
    :exploring(walk) = doing else break
    expect rock.outside(place(walk, rock)) < 0.02
    expect walk.appraisal == judge(seed, walk.spot, rock, Colony())
    doing = walk_on(seed, walk, edit rock, Colony(), edit luck)
  }

  expect doing is :drifting(swim) and swim.shy_for > 0
  expect rock.trail.footprints.size > 20
}

test "a larva finds pitted pumice better than glass" {
  rock = bare_stone()
  spots = List
    .filled_by(121, k => Spot { x: (k % 11 - 5) * 100, y: (k / 11 - 5) * 100 })
    .sorted_by(spot => (rock.pumice.roughness(point_of(spot)) * 1000).to_int_clamped(0, 1000))
  textures = spots.map(spot => judge(1, spot, rock, Colony()).texture)
  expect textures == textures.sorted() and textures[0] < 10 and textures[120] == 45
}

test "a walker mostly follows the feeler that finds the better spot" {
  var rock = bare_stone(), luck = Dice(2), turns_toward = 0

  // A shell crowds the way ahead on one side.
  side = each(-1, 1)
  var neighbors = Colony()
  expect neighbors.attach(Barnacle {
    id: 0,
    spot: Spot { x: 85, y: side * 100 },
    reserve: Reserve(1, 1),
    appraisal: Appraisal {},
  })

  walk = Walk {
    stone: 0,
    from: Spot { x: -85, y: 0 },
    spot: middle,
    appraisal: Appraisal {},
    ticks: stride_ticks - 1,
  }

  for _ in 0..1000 {
    :exploring(next) = walk_on(1, walk, edit rock, neighbors, edit luck) else panic("it swam off")
    if next.spot.y * side > 0 { turns_toward += 1 }
  }

  // Chance has a say too, and by itself would give about 500.
  expect turns_toward < 350
}

test "a walker considers staying only after a look around, at the end of a stride, and given room" {
  arrived = Walk {
    stone: 0,
    from: middle,
    spot: middle,
    appraisal: Appraisal {},
    ticks: 10 * stride_ticks - 1,
  }

  expect is_deciding(0, arrived)
  expect not is_deciding(0, Walk { ..arrived, ticks: arrived.ticks + 1 })
  expect not is_deciding(0, Walk { ..arrived, ticks: 8 * stride_ticks - 1 })
  expect not is_deciding(0, Walk { ..arrived, appraisal: Appraisal { crowding: 100 } })
}
