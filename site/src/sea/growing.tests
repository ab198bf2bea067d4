import ../testing/measuring { expect_shells_inside_edges }
import ./sea { Sea, run_for }

test "shells grow, the early ones most, and none hangs over the edge" {
  set_time_limit(2m)
  var sea = Sea(each(1, 2, 3), 1.6)
  run_for(edit sea, 90)
  expect_shells_inside_edges(sea)
  for home in sea.population.colonies {
    expect home.barnacles.all(barnacle => barnacle.radius <= 80 or barnacle.reserve.energy > 1200)
  }

  expect sea.population.colonies[2].barnacles.any(barnacle => barnacle.radius > 100)
}
