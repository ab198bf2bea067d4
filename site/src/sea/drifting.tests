import shading { vec2 }
import ./sea {
  Sea, add_deep_stone, add_drifter, bar_landings, lose, move_larvae, run_for, skip_to, visitors,
}

test "larvae stay in view, and are lost when their energy runs out" {
  set_time_limit(2m)
  var sea = Sea(1, 1.6)
  skip_to(edit sea, 43 * tick.per_second)  // The manta has just left.
  bar_landings(edit sea)
  for id in sea.population.larvae.filter((_, larva) => larva.is_exploring()).keys() {
    lose(edit sea, id)
  }

  doomed = sea.population.census().lost
    + sea.population.larvae.count((_, larva) => larva.reserve.energy <= 70 * 60)
  first = sea.population.census().released
  run_for(edit sea, 70)
  expect sea.population.census().lost == doomed
  in_view = sea.population.larvae.count(
    (_, larva) => larva.activity is :drifting(swim)
      and swim.at.x.abs() < 80
      and swim.at.y.abs() < 50
  )
  expect in_view > sea.population.census().drifting * 9 / 10

  run_for(edit sea, 30)
  expect sea.population.larvae.all((id, _) => id >= first)
}

test "nobody lands on a stone that's still deep under water" {
  var sea = Sea(1, 1.6)
  add_deep_stone(edit sea, vec2(-40, 35), 12)
  rising = copy sea.raft.stones[4]
  for k in 0..60 {
    outward = direction(F32(k) * 0.1)
    _ = add_drifter(edit sea, rising.to_sea(outward * rising.pumice.rim(outward)), heading: outward)
  }

  // A step moves the larvae straight after it has raised a stone.
  move_larvae(edit sea)
  expect visitors(sea, 4) == 0
}
