import shading
import ../sea/sea { after_a_departure, crowd, fill, send_off, with_four_full, with_three_finished }

test "the caption suggests dragging first, and then tapping" {
  expect caption(Sea(1, 1.6), false) == "Drag a stone through a cloud of larvae."
  expect caption(Sea(1, 1.6), true) == "Tap any larva or barnacle to follow it."
}

test "the caption announces the hatching, and a stone that's leaving" {
  set_time_limit(2m)
  var sea = Sea(1, 1.6)
  for _ in 0..57 * 60 { sea.step() }
  expect caption(sea, true).starts_with("At night")

  for index in 0..3 { fill(edit sea, index, 90 - index * 10) }
  sea.step()
  aboard = sea.population.colonies[0].barnacles.size
  expect caption(sea, true).starts_with("Stone no. 1 is sailing on with {aboard} barnacles.")
}

test "the caption counts the barnacles of a second stone that leaves" {
  set_time_limit(2m)
  var sea = after_a_departure()
  for index in 0..3 { fill(edit sea, index, 90 - index * 10) }
  sea.step()
  aboard = sea.population.colonies[1].barnacles.size
  expect aboard != sea.population.colonies[0].barnacles.size
  expect caption(sea, true).starts_with("Stone no. 2 is sailing on with {aboard} barnacles.")
}

test "of several leavers that can be caught, the caption names the lowest number" {
  set_time_limit(2m)
  var sea = with_four_full()
  for (sent, named) in [(2, 2), (1, 1), (3, 1), (0, 0)] {
    sea.send_on(sent)
    sea.step()
    aboard = sea.population.colonies[named].barnacles.size
    expect caption(sea, true)
      == "Stone no. {named + 1} is sailing on with {aboard} barnacles. Catch it to keep it."
  }
}

test "the caption doesn't offer a stone that has sailed out of sight" {
  set_time_limit(2m)
  var sea = with_three_finished()

  // No part of the first stone is 19 from its center, and the sea's corner is at (80, 50).
  while sea.raft.stones[0].at.x.abs() < 99 and sea.raft.stones[0].at.y.abs() < 69 { sea.step() }

  expect sea.raft.stones[0].is_leaving
  expect caption(sea, true) == "Tap any larva or barnacle to follow it."
}

// How many barnacles are on each leaving stone whose edge comes this far into the window.
fn leavers_in_by(margin: F32, sea: Sea) -> List<Int> {
  around = List.filled_by(63, k => shading.direction(F32(k) / 10))
  sea.raft.stones
    .filter(
      stone => stone.is_leaving and around.any(outward => {
        inside = sea.current.extent - stone.to_sea(outward * stone.pumice.rim(outward)).abs()
        min(inside.x, inside.y) > margin
      })
    )
    .map(stone => sea.population.colonies[stone.id].barnacles.size)
}

test "the caption offers a leaving stone for just as long as there's one to catch" {
  set_time_limit(3m)
  var sea = Sea(1, each(0.46, 1.6))
  crowd(edit sea)
  while sea.raft.stones.size > 6 {
    sea.step()
    words = caption(sea, true)
    if words.ends_with("Catch it to keep it.") {
      expect leavers_in_by(0, sea).any(aboard => words.contains(" {aboard} barnacles"))
    } else {
      // A sliver at the window's edge needn't be offered.
      expect leavers_in_by(4, sea).is_empty()
    }
  }
}

test "a pause comes before the hatching and the hints, but not before a stone that's leaving" {
  set_time_limit(2m)
  var sea = Sea(1, 1.6)
  for _ in 0..57 * 60 { sea.step() }
  sea.toggle_pause()
  expect caption(sea, each(true, false)) == "Paused. Resume to move the stones."
  send_off(edit sea, 0)
  expect caption(sea, true).ends_with("Catch it to keep it.")
}
