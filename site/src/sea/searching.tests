import shading { Vec2, vec2 }

test "the manta eats what's in its mouth, and not what's over its back" {
  var everyone = Population(), luck = Dice(1)
  ray = Manta { at: Vec2.zero(), heading: vec2(0, 1) }
  for at in [vec2(1, 9), vec2(0, 0), vec2(9, 1)] {
    everyone.release(clouds.new_larva(Swim { at, heading: vec2(1, 0) }, edit luck))
  }

  decide_fates(edit everyone, ray, 0)
  expect everyone.census().lost == 1 and not everyone.larvae.has(0)
}
