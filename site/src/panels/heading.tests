test "the caption suggests dragging first, and then tapping" {
  expect caption(Sea(1, 1.6), false) == "Drag a stone through a cloud of larvae."
  expect caption(Sea(1, 1.6), true) == "Tap any larva or barnacle to follow it."
}

test "the caption announces the hatching, and a stone that's leaving" {
  set_time_limit(2m)
  var ocean = Sea(1, 1.6)
  for _ in 0..57 * 60 { ocean.step() }
  expect caption(ocean, true).starts_with("At night")

  for _ in 0..3 { ocean.raise_stone() }
  ocean.step()
  aboard = ocean.population.colonies[0].barnacles.size
  expect caption(ocean, true).starts_with("A stone is sailing on with {aboard} barnacles.")
}

test "the caption counts the barnacles of a second stone that leaves" {
  set_time_limit(2m)
  var ocean = sea.after_a_departure()
  ocean.raise_stone()
  ocean.step()
  aboard = ocean.population.colonies[1].barnacles.size
  expect aboard != ocean.population.colonies[0].barnacles.size
  expect caption(ocean, true).starts_with("A stone is sailing on with {aboard} barnacles.")
}

test "the caption doesn't offer a stone that has sailed out of sight" {
  set_time_limit(2m)
  var ocean = Sea(1, 1.6)
  for _ in 0..3 { ocean.raise_stone() }

  // No part of the first stone is 19 from its center, and the sea's corner is at (80, 50).
  while ocean.raft.stones[0].at.x.abs() < 99 and ocean.raft.stones[0].at.y.abs() < 69 {
    ocean.step()
  }

  expect ocean.raft.stones[0].is_leaving
  expect caption(ocean, true) == "Tap any larva or barnacle to follow it."
}
