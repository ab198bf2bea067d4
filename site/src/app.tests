import shading { Vec2, vec2 }
import test_tabs { BrowserTab, css, open_blank_tab, open_tab, wait }
import ./sea/sea { Sea }

with test_tabs

// The window shows the sea at five pixels to a unit.
fn open_sea() -> BrowserTab {
  tab = open_blank_tab()
  tab.add_gpu()
  tab.resize(800, 500)
  tab.visit("/")
  wait(50ms)
  tab
}

// The page always begins with the same sea, so this twin says where to look for things. It has had
// the two ticks that pass in `open_sea`.
fn first_sea() -> Sea {
  var twin = Sea(1, 1.6)
  for _ in 0..2 { twin.step() }
  twin
}

data Color { r: Int, g: Int, b: Int }

fn color_at(tab: BrowserTab, at: Vec2) -> Color {
  seen = tab.color_at(css("canvas"), F64(at.x) * 5.0 + 400.0, F64(at.y) * 5.0 + 250.0)
  Color { r: seen.r, g: seen.g, b: seen.b }
}

fn Color.is_water(self) -> Bool { @r < 50 and @b > @r + 30 }

fn Color.is_gold(self) -> Bool { @r > 150 and @g > 120 and @r > @b + 25 }

test "fresh larvae are gold specks in blue water" {
  tab = open_sea()
  expect color_at(tab, vec2(75, 0)).is_water()
  for id, larva in first_sea().population.larvae {
    if id % 200 == 0 and larva.activity is :drifting(swim) and swim.at.y.abs() < 30 {
      expect color_at(tab, swim.at).is_gold()
    }
  }
}

test "the sea is drawn again after the GPU is lost" {
  tab = open_sea()
  tab.lose_gpu(missing_for: 1s)
  wait(2100ms)
  expect color_at(tab, vec2(75, 0)).is_water()
}

test "the tally shows the census" {
  tab = open_sea()
  expect tab.texts(css(".tally dt")) == ["Drifting", "Exploring", "Settled", "Lost", "Released"]
  expect tab.texts(css(".tally dd")) == ["1,680", "0", "0", "0", "1,680"]
}

test "a browser without a GPU is told what it needs" {
  expect open_tab("/").is_visible("This page needs a browser that has WebGPU.")
}
