// What a press finds has to agree with what's drawn.
import ../sea/portrait
import ../sea/sea { Sea, crowd }
import ./larvae

// A stone has just been pulled into a cloud, and then more larvae and stones have begun to rise.
fn busy_sea(ticks_of_rising: Int) -> Sea {
  var sea = Sea(1, 1.6)
  sea.grab(sea.raft.stones[0].at)
  sea.drag(vec2(45, -5))
  for _ in 0..60 { sea.step() }
  sea.release_cloud_in_open_water()
  sea.let_go()
  crowd(edit sea)
  for _ in 0..ticks_of_rising { sea.step() }
  sea
}

// How much of what's below the stone it hides at this place.
fn cover_of(stone: Stone, at: Vec2) -> F32 {
  color_at(rock_of(stone), at, Light(0, 0.01))?.a else 0
}

test "a tap finds a larva that's drawn in open water, and never one that's hidden" {
  set_time_limit(2m)
  sea = busy_sea(each(0, 45))
  drawn = larvae.layers(sea)
  var seen = 0, hidden = 0
  for index in 0..drawn.below.size by 5 {
    figure = drawn.below[index]
    found = portrait.nearest(sea, figure.at, 1).map(id => portrait.of(id, sea)?.outline?.at)
    is_covered =
      sea.raft.stones.any(stone => cover_of(stone, figure.at) == 1 and stone.outside(figure.at) < 0)

    if figure.opacity == 0 or is_covered {
      expect found != some(some(figure.at))
      hidden += 1
    } else if sea.raft.stones.all(stone => stone.outside(figure.at) > 0) {
      expect found == some(some(figure.at))
      seen += 1
    }
  }

  expect seen > 200 and hidden > 20
}

test "a press takes the stone that's drawn on the surface, and never one that isn't drawn" {
  set_time_limit(2m)
  sea = busy_sea(each(0, 20, 75, 130))
  for k in 0..160 * 100 {
    at = vec2(F32(k % 160 - 80), F32(k / 160 - 50))
    found = sea.raft.stone_at(at)
    if found is some(stone) { expect cover_of(stone, stone.at) > 0 }
    for stone in sea.raft.stones {
      if stone.outside(at) < 0 and cover_of(stone, at) == 1 { expect found?.id == stone.id }
    }
  }
}
