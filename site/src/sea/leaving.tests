import shading { vec2 }
import ./dice { Dice }
import ./pumice

test "a leaver crosses the three lines in order, whichever way it goes" (seed: u16) {
  var luck = Dice(seed), crossed = List<(Bool, Bool, Bool)>()
  shape = pumice.lumpiest(luck.between(8.5, 15), edit luck)
  (course, facing, extent) = (luck.direction(), luck.direction(), vec2(80, 50))
  horizon = extent + vec2(luck.between(0, 20), luck.between(0, 20))
  for step in 0..800 {
    leaver = Stone { id: 0, pumice: shape, at: course * F32(step) / 4, facing, is_leaving: true }
    now = (
      can_be_caught(leaver, extent),
      is_in_reach(leaver, horizon),
      has_sailed_off(leaver, horizon, 1),
    )
    if not crossed.has(now) { crossed.push(now) }
  }

  expect crossed
    == [(true, true, false), (false, true, false), (false, false, false), (false, false, true)]
}
