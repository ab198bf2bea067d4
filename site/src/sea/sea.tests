fn run_for(edit sea: Sea, seconds: Int) {
  for _ in 0..seconds * tick.per_second { sea.step() }
}

test "larvae stay in view, and are lost when their energy runs out" {
  var sea = Sea(1, 1.6)
  first = sea.population.census().released
  run_for(edit sea, 70)
  expect sea.population.census().lost == 0
  in_view = sea.population.larvae.count(
    (_, larva) => larva.activity is :drifting(swim)
      and swim.at.x.abs() < 80
      and swim.at.y.abs() < 50
  )
  expect in_view > sea.population.census().drifting * 9 / 10

  run_for(edit sea, 30)
  expect sea.population.larvae.all((id, _) => id >= first)
}

test "the water holds only so many larvae" {
  var sea = Sea(1, 1.6)
  for _ in 0..20 { sea.release_cloud(Vec2.zero()) }
  expect sea.population.census().released == 3600
}
