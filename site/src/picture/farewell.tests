import shading { direction, vec2 }
import ../sea/dice { Dice }
import ../sea/pumice { Pumice }

test "the mark goes right around a leaver, by day and night, and never over it" {
  var luck = Dice(each(1, 2, 3))
  leaver = Berth {
    pumice: Pumice(each(8.5, 15), edit luck),
    at: vec2(30, -20),
    facing: luck.direction(),
    depth: 0,
  }

  // These are at noon and midnight, from the closest zoom to a small phone's whole sea.
  light = Light(each(0, 75 * 60), each(0.015, 0.13, 0.34))
  for k in 0..63 {
    outward = direction(F32(k) / 10)
    places = List.filled_by(
      90,
      step => leaver.at
        + outward.rotate(leaver.facing) * (leaver.pumice.rim(outward) + F32(step - 30) / 10),
    )

    colors = places.map(at => color_at(leaver, at, light))
    expect colors[..=35].all(color => color.a == 0)
    expect colors.count(color => color.a == 1 and color.r == 1) >= 5
    for step, at in places {
      reach = (at - leaver.at).abs()
      expect colors[step].a == 0 or max(reach.x, reach.y) <= quad(leaver, light).across.length()
    }
  }
}
