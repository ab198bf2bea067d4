// Draws barnacles. Each is a white volcano of six ribbed plates. The lid in its crater keeps the
// color that the larva had when it settled, so a stone records who chose early and who chose late.
import math { tau }
import shading {
  Quad, Rgb, Rgba, Vec2, abs, black, cos, direction, fract, noise, random, rgb, saturate, sign, sin,
  smoothstep, vec2, white,
}
import ../rules/colony { Barnacle, Colony }
import ../sea/geometry { into_frame }
import ../sea/pumice { from_grains, point_of }
import ../sea/sea { Sea }
import ../sea/tick
import ./larvae { tint }
import ./light { Light }

// The crater's size, as a share of the shell's.
const crater: F32 = 0.4

// `vigor` is the share of its energy that it settled with, and `age` is in seconds since then.
pub data Shell { at: Vec2, facing: Vec2, radius: F32, vigor: F32, age: F32, phase: F32 }

pub fn shells(sea: Sea) -> List<Shell> {
  // There's a shell for each barnacle that's afloat, at its spot on its own stone, and no others.
  claim result.size
    == sea.raft.stones.sum(stone => sea.population.colonies[stone.id].barnacles.size)
  claim every stone in sea.raft.stones {
    every barnacle in sea.population.colonies[stone.id].barnacles {
      any shell in result {
        identical(shell.at, stone.to_sea(point_of(barnacle.spot)))
          and identical(shell.radius, from_grains(barnacle.radius))
      }
    }
  }

  sea.raft.stones.flat_map(
    stone => sea.population.colonies[stone.id].barnacles.map(barnacle => Shell {
      ..Shell.of(barnacle),
      at: stone.to_sea(point_of(barnacle.spot)),
      facing: stone.facing,
      age: F32(sea.ticks - barnacle.settled_at) * tick.seconds,
    })
  )
}

// The shells of a stone's picture in the log.
pub fn mounted(colony: Colony) -> List<Shell> {
  claim result.size == colony.barnacles.size
  claim every index, barnacle in colony.barnacles {
    identical(result[index].at, point_of(barnacle.spot))
      and identical(result[index].radius, from_grains(barnacle.radius))
      and identical(result[index].vigor, barnacle.reserve.share_left())
  }

  colony.barnacles.map(Shell.of)
}

// A shell in its stone's own frame. At this age its ring has faded, and it hasn't begun to feed.
fn Shell.of(barnacle: Barnacle) -> Shell {
  Shell {
    at: point_of(barnacle.spot),
    facing: vec2(1, 0),
    radius: from_grains(barnacle.radius),
    vigor: barnacle.reserve.share_left(),
    age: 3,
    phase: random(barnacle.id) * tau,
  }
}

pub fn Shell.quad(self) -> Quad { Quad.square(@at, @radius + 0.2) }

pub fn Shell.shadow_quad(self) -> Quad {
  Quad.square(@at, @radius * 1.6 + 1.4 * saturate(2 - @age))
}

// The shadow at the shell's foot, and the ring of light that spreads from it as it attaches. The
// color is premultiplied.
pub fn Shell.shadow_at(self, at: Vec2, light: Light) -> Rgba {
  shadow = smoothstep(1.3, 0.8, ((at - @at) / @radius + light.sunward.xy() * 0.3).length())
  ring =
    smoothstep(0.16, 0, abs((at - @at).length() - 0.4 - min(@age, 1) * 1.4)) * saturate(1 - @age)
  (tint(@vigor).mix(white, 0.3) * ring).with_alpha(shadow * 0.8)
}

pub fn Shell.color_at(self, at: Vec2, light: Light) -> Rgba {
  turn = @facing.rotate(direction(@phase))
  local = into_frame(at - @at, turn) / @radius
  opening = vec2(local.x * 0.88, local.y * 1.12)
  past_crater = opening.length() * 0.7 + (abs(opening.x) + abs(opening.y)) * 0.25 - crater
  (wall, edge) = @wall(local, turn, past_crater, light)
  color = wall.mix(@lid(local, turn, past_crater, light), light.coverage(past_crater * @radius))
  feathers = light.shade(tint(@vigor) * 0.3, Vec2.zero())
  color.mix(feathers, @cirri(local, light))
    .with_alpha(light.coverage((local.length() - edge) * @radius))
}

// The wall's color, and how far out it reaches in this direction.
fn Shell.wall(self, local: Vec2, turn: Vec2, past_crater: F32, light: Light) -> (Rgb, F32) {
  outward = local.normalize_or_zero()
  angle = local.y.atan2(local.x + 0.0001) + noise(outward * 1.5 + @phase * 9) * 0.5
  across_plate = fract(angle * 6 / tau) * 2 - 1
  seam = smoothstep(0.72, 1, abs(across_plate))

  // Ribs and growth lines are left out until they're large enough not to flicker.
  detail = smoothstep(6, 22, @radius / light.pixel)
  ribs = sin(angle * 30) * detail * saturate(past_crater * 3)
  growth_lines = sin(local.length() * 46 + seam * 3) * detail * detail

  steepness = smoothstep(0, 0.12, past_crater) * 0.75 + growth_lines * 0.07
  tilt = outward * steepness + outward.perpendicular() * (across_plate * 0.35 + ribs * 0.2)
  chalk = rgb(0.74, 0.76, 0.88).mix(rgb(0.88, 0.83, 0.77), smoothstep(0.15, 0.55, @vigor))
  color = light.shade(chalk * (1 - seam * 0.4), tilt.rotate(turn))
  (color, 0.98 - seam * 0.07 + ribs * 0.015)
}

// Two plates that part along a slit when the barnacle feeds.
fn Shell.lid(self, local: Vec2, turn: Vec2, past_crater: F32, light: Light) -> Rgb {
  slit = abs(local.y + sin(local.x * 14) * 0.02) - 0.01 - @reach(light) * 0.05
  plates =
    light.shade(tint(@vigor), vec2(0, sign(local.y) * 0.4).rotate(turn)) * 0.6 + tint(@vigor) * 0.3
  in_shadow = max(smoothstep(-0.13, 0, past_crater), smoothstep(0.02, -0.01, slit))
  plates.mix(black, in_shadow * (0.4 + 0.55 * smoothstep(4, 14, @radius / light.pixel)))
}

// How far the feeding legs are stretched out, from 0.0 to 1.0. They sweep in waves across a stone.
fn Shell.reach(self, light: Light) -> F32 {
  smoothstep(0.1, 0.9, sin(light.time * 2.2 + @phase * 0.4 - @at.x * 0.2)) * smoothstep(6, 12, @age)
}

// The fan of feathery legs that it combs the water with.
fn Shell.cirri(self, local: Vec2, light: Light) -> F32 {
  from_root = local + vec2(0.15, 0)
  length = from_root.length()
  spread = from_root.y.atan2(from_root.x + 0.0001) / (0.35 + length * 0.6)
  strands = smoothstep(0.3, 0.9, cos(spread * 19)) * smoothstep(1.15, 1.05, abs(spread))
  strands * smoothstep(0, 0.12, @reach(light) * 1.1 - length)
    * smoothstep(6, 24, @radius / light.pixel) * 0.8
}
