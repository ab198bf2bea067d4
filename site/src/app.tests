import shading { Vec2, direction, vec2 }
import test_tabs { BrowserTab, css, open_blank_tab, open_tab, wait }
import ./sea/pumice { from_grains, point_of }
import ./sea/sea { Sea }

with test_tabs

// The window shows the sea at five pixels to a unit.
fn open_sea() -> BrowserTab {
  tab = open_blank_tab()
  tab.add_gpu()
  tab.resize(800, 500)
  tab.visit("/")
  wait(50ms)
  tab
}

// The page always begins with the same sea, so this twin says where to look for things. It has had
// the two ticks that pass in `open_sea`.
fn first_sea() -> Sea {
  var twin = Sea(1, 1.6)
  for _ in 0..2 { twin.step() }
  twin
}

data Color { r: Int, g: Int, b: Int }

fn color_at(tab: BrowserTab, at: Vec2) -> Color {
  seen = tab.color_at(css("canvas"), F64(at.x) * 5.0 + 400.0, F64(at.y) * 5.0 + 250.0)
  Color { r: seen.r, g: seen.g, b: seen.b }
}

fn Color.is_water(self) -> Bool { @r < 50 and @b > @r + 30 }

fn Color.is_gold(self) -> Bool { @r > 150 and @g > 120 and @r > @b + 25 }

fn Color.is_violet(self) -> Bool { @r > 70 and @b > @g + 40 }

fn Color.is_white(self) -> Bool { @r > 190 and @g > 190 and @b > 190 }

// Rough pumice is warm, and glass is dark gray. Neither is as blue as the water.
fn Color.is_stone(self) -> Bool { 15 < @r < 190 and @b < @r + 25 }

fn point_at(tab: BrowserTab, at: Vec2) {
  tab.point_at(css("canvas"), F64(at.x) * 5.0 + 400.0, F64(at.y) * 5.0 + 250.0)
}

// Drawing is slow in a test, so this draws only the last frames.
fn play_for(tab: BrowserTab, time: Duration) {
  tab.set_gpu_drawing(false)
  wait(time)
  tab.set_gpu_drawing(true)
  wait(50ms)
}

test "fresh larvae are gold specks in blue water" {
  set_time_limit(4m)
  (tab, twin) = (open_sea(), first_sea())
  expect color_at(tab, vec2(75, 0)).is_water()
  var checked = 0
  for id, larva in twin.population.larvae {
    :drifting(swim) = larva.activity else continue
    if larva.reserve.energy < 4400 { continue }
    if id % 50 != 0 or swim.at.y.abs() > 48 or twin.raft.stone_at(swim.at) is not none { continue }
    expect color_at(tab, swim.at).is_gold()
    checked += 1
  }

  expect checked > 3
}

test "a stone is drawn where it's dragged, and no longer where it was" {
  set_time_limit(4m)
  tab = open_sea()
  (from, to) = (first_sea().raft.stones[1].at, vec2(-25, -33))
  expect color_at(tab, from).is_stone() and color_at(tab, to).is_water()

  point_at(tab, from)
  tab.pointer_down()
  point_at(tab, to)
  play_for(tab, 1500ms)
  expect color_at(tab, to).is_stone() and color_at(tab, from).is_water()
}

test "a barnacle is white, around a lid that's gold if it settled early and violet if late" {
  set_time_limit(4m)
  (tab, twin) = (open_sea(), first_sea())
  barnacles = twin.population.colonies[0].barnacles
  for barnacle in barnacles.filter(barnacle => barnacle.radius > 100) {
    center = twin.raft.stones[0].to_sea(point_of(barnacle.spot))

    // These span more than one plate of the sunlit side, since the seams between plates are dark.
    walls = [33, 37, 41, 45].map(
      angle => center + direction(F32(angle) / 10) * from_grains(barnacle.radius) * 0.66
    )
    expect walls.any(wall => color_at(tab, wall).is_white())
  }

  (early, late) = (barnacles[0], barnacles[barnacles.size - 1])
  expect color_at(tab, twin.raft.stones[0].to_sea(point_of(early.spot))).is_gold()
  expect color_at(tab, twin.raft.stones[0].to_sea(point_of(late.spot))).is_violet()
}

test "the sea is drawn again after the GPU is lost" {
  set_time_limit(4m)
  tab = open_sea()
  tab.lose_gpu(missing_for: 1s)
  wait(2100ms)
  expect color_at(tab, vec2(75, 0)).is_water()
}

test "the tally shows the census" {
  set_time_limit(4m)
  tab = open_sea()
  expect tab.texts(css(".tally dt")) == ["Drifting", "Exploring", "Settled", "Lost", "Released"]
  census = first_sea().population.census()
  counts = [census.drifting, census.exploring, census.settled, census.lost, census.released]
  expect tab.texts(css(".tally dd")) == counts.map(count => count.with_commas())
}

test "a browser without a GPU is told what it needs" {
  expect open_tab("/").is_visible("This page needs a browser that has WebGPU.")
}
