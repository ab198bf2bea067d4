import shading { vec2 }
import ./sea { add_drifter, after_a_departure }

test "pointing at a barnacle picks it, and pointing at empty water picks nobody" {
  sea = Sea(1, 1.6)
  founder = sea.population.colonies[1].barnacles[0]
  at = sea.raft.stones[1].to_sea(point_of(founder.spot))
  expect nearest(sea, at, 1) == founder.id
  expect of(founder.id, sea)?.outline?.at == at
  expect nearest(sea, vec2(79, -49), 1) is none
}

test "a followed larva can be found until it settles or is lost" {
  set_time_limit(2m)
  var sea = Sea(1, 1.6)
  walker = worth_following(sea, none) else panic("the sea is empty")
  straggler = sea.population.census().released - 1
  expect of(walker, sea)?.stage is some(:exploring(_, _)) and of(straggler, sea)?.stage == :drifting
  expect worth_following(sea, walker) != walker

  for _ in 0..60 * 60 { sea.step() }
  expect of(walker, sea)?.stage is some(:settled(_, _)) and of(straggler, sea) is none
}

test "after a stone has sailed on, its barnacles are out of sight, and the rest can be picked" {
  set_time_limit(2m)
  sea = after_a_departure()
  sailor = sea.population.colonies[0].barnacles[0]
  expect of(sailor.id, sea) is some(Portrait { stage: :settled(_, _), outline: none, .. })

  stone = sea.raft.stone(1) else panic("only the first stone has gone")
  founder = sea.population.colonies[1].barnacles[0]
  at = stone.to_sea(point_of(founder.spot))
  expect nearest(sea, at, 1) == founder.id
  expect of(founder.id, sea)?.outline?.at == at
}

test "a tap on a barnacle doesn't pick a larva that's hidden under its stone" {
  var sea = Sea(1, 1.6)
  founder = copy sea.population.colonies[0].barnacles[0]
  on_shell = point_of(founder.spot) + vec2(from_grains(founder.radius) - 0.3, 0)
  at = sea.raft.stones[0].to_sea(on_shell)
  _ = add_drifter(edit sea, at)
  expect nearest(sea, at, 1) == founder.id
}

test "a tap on empty water doesn't pick a larva that's too deep to see" {
  var sea = Sea(1, 1.6)
  _ = add_drifter(edit sea, vec2(79, -49), depth: 1.5)
  expect nearest(sea, vec2(79, -49), 1) is none
}
