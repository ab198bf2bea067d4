import shading { vec2 }

test "a bubble glows blue-green at night, more brightly than the sun lights it" {
  bubble = Bubble { at: Vec2.zero(), radius: 0.4 }
  (noon, midnight) = (Light(0, 0.01), Light(75 * 60, 0.01))
  (by_day, by_night) =
    (bubble_color(bubble, vec2(0.37, 0), noon), bubble_color(bubble, vec2(0.37, 0), midnight))
  expect by_night.a > 0.3 and by_night.g > by_day.g and by_night.b > by_day.b
  expect by_night.g > by_night.r * 5 and by_day.g < by_day.r * 2.5
  expect bubble_color(bubble, vec2(0.5, 0), midnight).a == 0
}
