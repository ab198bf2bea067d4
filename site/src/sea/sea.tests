import ../rules/colony { Barnacle }

fn run_for(edit sea: Sea, seconds: Int) {
  for _ in 0..seconds * tick.per_second { sea.step() }
}

test "larvae stay in view, and are lost when their energy runs out" {
  var sea = Sea(1, 1.6)
  sea.raft.stones.clear()
  first = sea.population.census().released
  run_for(edit sea, 70)
  expect sea.population.census().lost == 0
  in_view = sea.population.larvae.count(
    (_, larva) => larva.activity is :drifting(swim)
      and swim.at.x.abs() < 80
      and swim.at.y.abs() < 50
  )
  expect in_view > sea.population.census().drifting * 9 / 10

  run_for(edit sea, 30)
  expect sea.population.larvae.all((id, _) => id >= first)
}

test "the water holds only so many larvae" {
  var sea = Sea(1, 1.6)
  for _ in 0..20 { sea.release_cloud(Vec2.zero()) }
  expect sea.population.census().released == 3600
}

fn mean_score(barnacles: [Barnacle]) -> Int {
  barnacles.sum(barnacle => barnacle.appraisal.score()) / barnacles.size
}

test "those that settle early get better spots than those that settle late" {
  var sea = Sea(1, 1.6)
  run_for(edit sea, 120)
  all = sea.population.colonies.flat_map(colony => colony.barnacles)
  early = all.filter(barnacle => barnacle.reserve.energy > 3600)
  late = all.filter(barnacle => barnacle.reserve.energy < 1800)
  expect early.size > 30 and late.size > 30
  expect mean_score(early) > mean_score(late) + 15
}
