import shading { Vec2, vec2 }
import ../rules/colony { Barnacle }
import ./sea { Sea, run_for }

test "the manta eats what's in its mouth, and not what's over its back" {
  var everyone = Population(), luck = Dice(1)
  ray = Manta { at: Vec2.zero(), heading: vec2(0, 1) }
  for at in [vec2(1, 9), vec2(0, 0), vec2(9, 1)] {
    everyone.release(clouds.new_larva(Swim { at, heading: vec2(1, 0) }, edit luck))
  }

  decide_fates(edit everyone, ray, 0)
  expect everyone.census().lost == 1 and not everyone.larvae.has(0)
}

fn mean_score(barnacles: [Barnacle]) -> Int {
  barnacles.sum(barnacle => barnacle.appraisal.score()) / barnacles.size
}

test "those that settle early get better spots than those that settle late" {
  set_time_limit(2m)
  var sea = Sea(1, 1.6)
  run_for(edit sea, 120)

  // The founders are left out, since they were given lower standards.
  all = sea.population.colonies
    .flat_map(colony => colony.barnacles)
    .filter(barnacle => barnacle.settled_at > 0)
  early = all.filter(barnacle => barnacle.reserve.energy > 3600)
  late = all.filter(barnacle => barnacle.reserve.energy < 1800)
  expect early.size > 30 and late.size > 30
  expect mean_score(early) > mean_score(late) + 15
}
