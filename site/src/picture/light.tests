test "night falls and lifts, and is never quite black" {
  (noon, midnight, next_noon) = (Light(0, 0.1), Light(75 * 60, 0.1), Light(150 * 60, 0.1))
  expect noon.night == 0 and midnight.night == 1 and next_noon.night == 0
  expect 0.1 < midnight.sun.g < noon.sun.g / 2
}
