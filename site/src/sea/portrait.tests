import shading { vec2 }

test "pointing at a barnacle picks it, and pointing at empty water picks nobody" {
  world = Sea(1, 1.6)
  founder = world.population.colonies[1].barnacles[0]
  at = world.raft.stones[1].to_sea(point_of(founder.spot))
  expect nearest(world, at, 1) == founder.id
  expect of(founder.id, world)?.outline?.at == at
  expect nearest(world, vec2(79, -49), 1) is none
}

test "a followed larva can be found until it settles or is lost" {
  set_time_limit(2m)
  var world = Sea(1, 1.6)
  walker = worth_following(world, none) else panic("the sea is empty")
  straggler = world.population.census().released - 1
  expect of(walker, world)?.stage is some(:exploring(_, _))
    and of(straggler, world)?.stage == :drifting
  expect worth_following(world, walker) != walker

  for _ in 0..60 * 60 { world.step() }
  expect of(walker, world)?.stage is some(:settled(_, _)) and of(straggler, world) is none
}

test "after a stone has sailed on, its barnacles are out of sight, and the rest can be picked" {
  set_time_limit(2m)
  world = sea.after_a_departure()
  sailor = world.population.colonies[0].barnacles[0]
  expect of(sailor.id, world) is some(Portrait { stage: :settled(_, _), outline: none, .. })

  stone = world.raft.stone(1) else panic("only the first stone has gone")
  founder = world.population.colonies[1].barnacles[0]
  at = stone.to_sea(point_of(founder.spot))
  expect nearest(world, at, 1) == founder.id
  expect of(founder.id, world)?.outline?.at == at
}

test "a tap on a barnacle doesn't pick a larva that's hidden under its stone" {
  var world = Sea(1, 1.6)
  founder = copy world.population.colonies[0].barnacles[0]
  on_shell = point_of(founder.spot) + vec2(from_grains(founder.radius) - 0.3, 0)
  at = world.raft.stones[0].to_sea(on_shell)
  _ = sea.add_drifter(edit world, at)
  expect nearest(world, at, 1) == founder.id
}

test "a tap on empty water doesn't pick a larva that's too deep to see" {
  var world = Sea(1, 1.6)
  _ = sea.add_drifter(edit world, vec2(79, -49), depth: 1.5)
  expect nearest(world, vec2(79, -49), 1) is none
}
