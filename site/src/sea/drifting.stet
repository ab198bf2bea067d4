// How a larva swims.
import shading { Vec2, clamp, direction, random, sin }
import ../rules/larva { Swim }
import ./current { Current }
import ./geometry { is_within }
import ./stone { Stone }
import ./tick

// What a drifting larva can feel around it.
pub data Surroundings { current: read Current, hearts: [Vec2] }

// `vigor` is the share of its energy that's left. A tired larva swims slowly, so each cloud trails
// a tail of stragglers.
pub fn swim_on(id: Int, swim: Swim, vigor: F32, around: Surroundings, stones: [Stone]) -> Swim {
  var urge = toward_cloud(id, around.hearts[swim.cloud] - swim.at) + whim(id, around.current.time)
  var flow = around.current.flow(swim.at)
  for stone in stones {
    if is_within(stone.pumice.bound() + 5, stone.at, swim.at) {
      urge += clear_of(stone, id, swim.at)
    }

    if stone.pushes_water_at(swim.at) { flow += stone.bow_wave(swim.at) }
  }

  velocity = urge * (1.8 + vigor * 2.8) + flow
  Swim {
    at: swim.at + velocity * tick.seconds,
    heading: (swim.heading + velocity * 0.04).normalize() else swim.heading,
    cloud: swim.cloud,
    shy_for: max(swim.shy_for - 1, 0),
    depth: max(swim.depth - tick.seconds * 0.6, 0),
  }
}

// Each larva circles the heart of its cloud at a distance of its own.
fn toward_cloud(id: Int, to_heart: Vec2) -> Vec2 {
  inward = to_heart.normalize_or_zero()
  strayed = clamp((to_heart.length() - 2 - random(id) * 22) / 18, -1, 1)
  inward * strayed + inward.perpendicular() * (0.7 * (1 - max(strayed, 0)))
}

fn whim(id: Int, time: F32) -> Vec2 {
  phase = F32(id % 977)
  direction(phase + sin(time * 0.7 + phase * 1.3) * 2.6) * 0.3
}

// A larva skirts a stone that's in its way, and some give it a wider berth than others.
fn clear_of(stone: Stone, id: Int, at: Vec2) -> Vec2 {
  berth = F32(id % 11) * 0.5
  (at - stone.at).normalize_or_zero() * clamp((berth - stone.outside(at)) * 0.25, 0, 1.2)
}

pub fn can_land(swim: Swim, stone: Stone) -> Bool {
  is_ready = swim.shy_for == 0 and swim.depth == 0 and stone.landings >= 1
  is_ready
    and is_within(stone.pumice.bound() + 1, stone.at, swim.at)
    and stone.outside(swim.at).abs() < 1
}
