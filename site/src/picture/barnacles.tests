import ../sea/sea { after_a_departure, turn_stone }
import ./stones

test "a shell turns with its stone, and so stays over the same patch of it" {
  // Light from straight above shades a patch alike however it's turned.
  overhead = Light { ..Light(0, 0.1), sunward: shading.vec3(0, 0, 1) }
  var sea = Sea(1, 1.6)
  center = sea.raft.stones[0].at
  before = shells(sea)[0].at - center
  patch = stones.color_at(stones.rock_of(sea.raft.stones[0]), center + before, overhead)
    else panic("no stone")

  turn_stone(edit sea, 0, vec2(0, 1))
  after = shells(sea)[0].at - center
  turned = stones.color_at(stones.rock_of(sea.raft.stones[0]), center + after, overhead)
    else panic("no stone")
  expect before.length() > 2 and (after - vec2(-before.y, before.x)).length() < 0.001
  expect abs(turned.r - patch.r) < 0.001
}

test "after a stone has sailed on, every shell is still drawn on its own stone, at its own size" {
  set_time_limit(2m)
  sea = after_a_departure()
  drawn = shells(sea)
  expect drawn.size == sea.population.colonies[1..].sum(home => home.barnacles.size)
  expect sea.population.colonies[1].barnacles.size > 10

  for id in 1..=6 {
    stone = sea.raft.stone(id) else panic("only the first stone has gone")
    for barnacle in sea.population.colonies[id].barnacles {
      grains = vec2(F32(barnacle.spot.x), F32(barnacle.spot.y))
      shell = drawn.first_where(one => (stone.from_sea(one.at) * 100 - grains).length() < 0.1)
        else panic("a barnacle isn't drawn")
      expect abs(shell.radius * 100 - F32(barnacle.radius)) < 0.1
      expect abs(shell.vigor * 6000 - F32(barnacle.reserve.energy)) < 0.1
    }
  }
}
