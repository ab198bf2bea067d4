import ./sea { Sea }

test "the water holds only so many larvae" {
  var sea = Sea(1, 1.6)
  for _ in 0..20 { sea.release_cloud(Vec2.zero()) }
  expect sea.population.larvae.size == 3600
}
