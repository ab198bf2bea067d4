import shading { vec2 }

test "pointing at a barnacle picks it, and pointing at empty water picks nobody" {
  world = Sea(1, 1.6)
  founder = world.population.colonies[1].barnacles[0]
  at = world.raft.stones[1].to_sea(point_of(founder.spot))
  expect nearest(world, at, 1) == founder.id
  expect of(founder.id, world)?.outline?.at == at
  expect nearest(world, vec2(79, -49), 1) is none
}

test "a followed larva can be found until it settles or is lost" {
  set_time_limit(2m)
  var world = Sea(1, 1.6)
  walker = worth_following(world, none) else panic("the sea is empty")
  straggler = world.population.census().released - 1
  expect of(walker, world)?.stage is some(:exploring(_))
    and of(straggler, world)?.stage == :drifting
  expect worth_following(world, walker) != walker

  for _ in 0..60 * 60 { world.step() }
  expect of(walker, world)?.stage is some(:settled(_, _)) and of(straggler, world) is none
}

test "after a stone has sailed on, its barnacles are out of sight, and the rest can be picked" {
  set_time_limit(2m)
  world = sea.after_a_departure()
  sailor = world.population.colonies[0].barnacles[0]
  expect of(sailor.id, world) is some(Portrait { stage: :settled(_, _), outline: none, .. })

  stone = world.raft.stone(1) else panic("only the first stone has gone")
  founder = world.population.colonies[1].barnacles[0]
  at = stone.to_sea(point_of(founder.spot))
  expect nearest(world, at, 1) == founder.id
  expect of(founder.id, world)?.outline?.at == at
}
