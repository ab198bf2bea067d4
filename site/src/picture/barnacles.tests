import ./stones { Rock }

test "a shell turns with its stone, and so stays over the same patch of it" {
  // Light from straight above shades a patch alike however it's turned.
  overhead = Light { ..Light(0, 0.1), sunward: shading.vec3(0, 0, 1) }
  var ocean = Sea(1, 1.6)
  center = ocean.raft.stones[0].at
  before = shells(ocean)[0].at - center
  patch = Rock.of(ocean.raft.stones[0]).color_at(center + before, overhead) else panic("no stone")

  sea.turn_stone(edit ocean, 0, vec2(0, 1))
  after = shells(ocean)[0].at - center
  turned = Rock.of(ocean.raft.stones[0]).color_at(center + after, overhead) else panic("no stone")
  expect before.length() > 2 and (after - vec2(-before.y, before.x)).length() < 0.001
  expect abs(turned.r - patch.r) < 0.001
}
