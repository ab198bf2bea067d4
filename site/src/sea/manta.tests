test "the manta comes and goes out of sight, whatever the window's shape" {
  extent = each(vec2(80, 50), vec2(44, 90))
  var visits = 0
  for ticks in 1..600 * tick.per_second {
    (before, now) = (visiting(ticks - 1, extent), visiting(ticks, extent))
    if (before is none) == (now is none) { continue }

    beyond = (now else before else panic("one of them is there")).at.abs() - extent
    expect max(beyond.x, beyond.y) > half_span
    if before is none { visits += 1 }
  }

  expect visits == 6
}
