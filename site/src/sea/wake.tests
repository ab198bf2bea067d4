import ./clouds
import ./sea { Sea, run_for, visitors }

// Pulls a stone along a straight line for two seconds.
fn sweep(edit sea: Sea, stone: Size, to: Vec2) {
  from = sea.raft.stones[stone].at
  sea.grab(from)
  for k in 1..=120 {
    sea.drag(from.mix(to, F32(k) / 120))
    sea.step()
  }

  sea.let_go()
}

test "a stone that's dragged through a cloud picks up larvae, and leaves a wake that dies away" {
  var dragged = Sea(1, 1.6), untouched = Sea(1, 1.6)
  cloud = clouds.hearts(dragged.current)[3]
  sweep(edit dragged, 0, cloud)
  sweep(edit dragged, 0, Vec2.zero())
  run_for(edit untouched, 4)
  expect visitors(dragged, 0) > visitors(untouched, 0) + 15
  expect dragged.wake.bubbles.size > 100
  expect dragged.current.flow(cloud) != dragged.current.drift(cloud)

  run_for(edit dragged, 15)
  expect dragged.wake.bubbles.is_empty()
  expect dragged.current.flow(cloud) == dragged.current.drift(cloud)
}
