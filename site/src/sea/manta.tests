import ./geometry { is_within }
import ./sea { Sea, skip_to }

test "the manta comes and goes out of sight, whatever the window's shape" {
  extent = each(vec2(80, 50), vec2(44, 90))
  var visits = 0
  for ticks in 1..600 * tick.per_second {
    (before, now) = (visiting(ticks - 1, extent), visiting(ticks, extent))
    if (before is none) == (now is none) { continue }

    beyond = (now else before else panic("one of them is there")).at.abs() - extent
    expect max(beyond.x, beyond.y) > half_span
    if before is none { visits += 1 }
  }

  expect visits == 6
}

test "the manta feeds as it crosses the sea, on larvae that are just ahead of its middle" {
  set_time_limit(2m)
  var sea = Sea(1, 1.6), eaten = 0
  skip_to(edit sea, 14 * tick.per_second)  // It's about to arrive.
  for _ in 0..22 * tick.per_second {
    before = copy sea.population.larvae
    sea.step()
    for id, larva in before {
      :drifting(swim) = larva.activity else continue
      if larva.reserve.energy == 1 or sea.population.larvae.has(id) { continue }
      ray = sea.visitor else panic("a larva was lost with energy to spare")
      expect is_within(3.5, swim.at, ray.at + ray.heading * 8.8)
      eaten += 1
    }
  }

  expect eaten > 0
}

// The window can be resized while the page is paused.
test "the manta stays where it is until the next tick, whatever shape the sea takes" {
  var sea = Sea(1, 1.6)
  skip_to(edit sea, 21 * tick.per_second)
  sea.step()
  ray = sea.visitor else panic("the manta is away")
  sea.reshape(4)
  expect sea.visitor == ray
}
