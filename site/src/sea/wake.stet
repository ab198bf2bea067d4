// What moving stones leave behind them on the surface: spreading ripples, and bubbles that ride the
// current and so show its eddies.
import shading { Vec2, saturate }
import ./current { Current }
import ./dice { Dice }
import ./stone { Stone }
import ./tick

const ripple_seconds: F32 = 2.6
const ripple_speed: F32 = 6

// `life` falls from 1.0 to 0.0.
pub data Ripple { at: Vec2, radius: F32, height: F32, life: F32 = 1.0 }
pub data Bubble { at: Vec2, radius: F32, life: F32 = 1.0 }

pub type Wake { pub readonly ripples: List<Ripple> = [], pub readonly bubbles: List<Bubble> = [] }

pub fn Wake.new() -> Wake { Wake {} }

pub fn Wake.step(edit self, current: Current) {
  for edit ripple in @ripples {
    ripple.radius += ripple_speed * tick.seconds
    ripple.life -= tick.seconds / ripple_seconds
  }

  // Large bubbles burst first.
  for edit bubble in @bubbles {
    bubble.at += current.flow(bubble.at) * tick.seconds
    bubble.life -= tick.seconds * (0.15 + bubble.radius * 0.8)
  }

  @ripples.retain(ripple => ripple.life > 0)
  @bubbles.retain(bubble => bubble.life > 0)
}

pub fn Wake.splash(edit self, at: Vec2, radius: F32, height: F32 = 1.0) {
  @ripples.push(Ripple { at, radius, height })
}

// A stone at rest only bobs, but a fast one churns the water along both of its sides.
pub fn Wake.follow(edit self, stone: Stone, ticks: Int, edit dice: Dice) {
  if stone.depth > 0 { return @boil(stone, ticks, edit dice) }

  haste = saturate((stone.velocity.length() - 2) / 25)
  ticks_between_ripples = if haste > 0 { 14 } else { 130 }
  if (ticks + stone.id * 47) % ticks_between_ripples == 0 {
    @splash(stone.at, stone.pumice.radius * 0.9, height: 0.4 + haste * 0.5)
  }

  for side in [-1, 1, -1, 1] {
    if not dice.chance(haste) { continue }
    flank = stone.velocity.normalize_or_zero().perpendicular() * F32(side) + dice.scatter(0.3)
    outward = flank.normalize_or_zero()
    @blow_bubble(
      stone.at + outward * (stone.berth().reach(outward) + dice.between(-0.5, 1)),
      edit dice,
    )
  }
}

// The water seethes over a stone that's coming up.
fn Wake.boil(edit self, stone: Stone, ticks: Int, edit dice: Dice) {
  radius = stone.pumice.radius * (1.3 - stone.depth)
  if ticks % 25 == 0 { @splash(stone.at, radius * 0.8) }
  for _ in 0..3 {
    @blow_bubble(stone.at + dice.direction() * radius + dice.scatter(1.5), edit dice)
  }
}

fn Wake.blow_bubble(edit self, at: Vec2, edit dice: Dice) {
  @bubbles.push(Bubble { at, radius: 0.1 + dice.between(0, 1).powi(5) * 0.4 })
}
