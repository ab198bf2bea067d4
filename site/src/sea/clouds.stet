// Larvae gather in a few clouds, each around a heart that wanders over the sea.
import shading { Vec2, direction, sin, vec2 }
import ../rules/larva { Larva, Swim }
import ../rules/reserve { Reserve, full_energy }
import ./current { Current }
import ./dice { Dice }

pub const count = 4

pub fn hearts(current: Current) -> List<Vec2> {
  List.filled_by(count, cloud => {
    own = F32(cloud)
    across = sin(current.time * (0.021 + own * 0.004) + own * 1.75 + 0.7)
    down = sin(current.time * (0.037 - own * 0.005) + own * 2.6 + 4.0)
    vec2(across, down) * (current.extent - 21).max(Vec2.zero())
  })
}

pub fn nearest(current: Current, to: Vec2) -> Size {
  all = hearts(current)
  var best = 0
  for cloud, heart in all {
    if (heart - to).length() < (all[best] - to).length() { best = cloud }
  }

  best
}

// A new cloud is a loose spiral with two arms.
pub fn place_in_spiral(edit dice: Dice) -> Vec2 {
  along = dice.between(-1, 1)
  direction(along.abs() * 4) * (along * 21) + dice.scatter(1.9)
}

// No two larvae begin with quite the same store or the same temperament.
pub fn new_larva(swim: Swim, edit dice: Dice) -> Larva {
  reserve = Reserve(dice.whole(full_energy * 3 / 4, full_energy), dice.whole(85, 100))
  Larva { reserve, activity: :drifting(swim) }
}
