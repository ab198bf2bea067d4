import shading { Vec2, direction }
import test_tabs { BrowserTab, css, wait }
import ../rules/colony { Colony }
import ../sea/pumice { Pumice, from_grains, point_of }
import ../testing/looking { Color, spokes }
import ../testing/reading { barnacles_listed, read_names, read_settled, read_tally }
import ../testing/twins { twin_sea }
import ../testing/visits { fast_forward, left_alone_for, open_sea }

with test_tabs

// `canvas` is a picture of this stone, and `side` is its width in pixels.
data Picture { tab: BrowserTab, canvas: Text, side: F32, pumice: Pumice }

fn picture_in(holder: Str, pumice: Pumice, tab: BrowserTab) -> Picture {
  canvas = css("{holder} canvas")
  Picture { tab, canvas, side: F32(tab.bounding_box(canvas).width), pumice }
}

fn Picture.color_at(self, on_stone: Vec2) -> Color {
  view = specimen.framing(@pumice)
  pixel = (on_stone - view.top_left) / view.size * @side
  expect 0 < pixel.x < @side and 0 < pixel.y < @side
  seen = @tab.color_at(@canvas, F64(pixel.x), F64(pixel.y))
  Color { r: seen.r, g: seen.g, b: seen.b }
}

// The whole stone is in the picture. On the sunlit side, the paper is bright right up to it.
fn Picture.expect_outline(self) {
  for k in 0..12 {
    outward = direction(F32(k) * 0.52)
    (inside, outside) = (@pumice.rim(outward) - 0.02, @pumice.rim(outward) + 0.9)
    expect @color_at(outward * inside).r < 190
    paper = @color_at(outward * outside)
    expect paper.r > paper.b + 10 and paper.r > if 6 <= k <= 9 { 195 } else { 100 }
  }
}

// Each shell that's large enough to look at is white out to its edge, around a lid of its color.
fn Picture.expect_shells(self, colony: Colony, every_nth: Size) {
  large = colony.barnacles.filter(barnacle => barnacle.radius >= 60)
  for index in 0..large.size by every_nth {
    (center, radius) = (point_of(large[index].spot), from_grains(large[index].radius))
    radii = spokes(radius)
    expect radii.any(spoke => @color_at(center + spoke * 0.8).is_white())
    lid = radii.map(spoke => @color_at(center + spoke * 0.17))
    if large[index].reserve.energy > 4000 { expect lid.any(color => color.is_gold()) }
    if large[index].reserve.energy < 1200 { expect lid.any(color => color.is_violet()) }
  }
}

fn enlarge(id: Size, pumice: Pumice, tab: BrowserTab) -> Picture {
  tab.click("See {logbook.name(id)} large")
  wait(48ms)
  picture_in(".large", pumice, tab)
}

test "a picture shows that very stone, keeps up with its shells, and outlasts a lost GPU" {
  set_time_limit(8m)
  (tab, twin) = (open_sea(800, 500).tab, twin_sea())
  tab.click("Pause")
  tab.click("Stones")
  wait(48ms)
  for stone in twin.raft.stones[..3] {
    picture_in("#picture-{stone.id}", stone.pumice, tab).expect_outline()
  }

  picture = enlarge(0, twin.raft.stones[0].pumice, tab)
  picture.expect_outline()
  picture.expect_shells(twin.population.colonies[0], 1)

  tab.set_gpu_drawing(false)
  tab.lose_gpu(missing_for: 1s)
  wait(1950ms)
  tab.set_gpu_drawing(true)
  wait(100ms)
  picture.expect_shells(twin.population.colonies[0], 5)

  // The third stone is bare at first.
  tab.set_gpu_drawing(false)
  for control in ["Back to the log", "Back to the sea", "Resume", "Stones"] { tab.click(control) }
  filling = enlarge(2, twin.raft.stones[2].pumice, tab)
  fast_forward(20, tab)
  tab.set_gpu_drawing(true)
  wait(224ms)
  grown = twin_sea(more_ticks: 20 * 60).population.colonies[2]
  expect grown.barnacles.count(barnacle => barnacle.radius >= 60) >= 3
  filling.expect_shells(grown, 1)
}

// The colors along a spiral that crosses the whole stone.
fn Picture.sample(self) -> List<Color> {
  List.filled_by(40, k => @color_at(direction(F32(k)) * @pumice.radius * F32(k) / 36))
}

test "two stones sail on, and their figures and pictures never change afterward" {
  set_time_limit(120m)
  var viewer = left_alone_for(255)
  (tab, founders) = (viewer.tab, twin_sea().raft.stones[0].pumice)
  tab.set_gpu_drawing(true)
  tab.click("Stones")
  expect read_names("afloat", tab) == ["Stone no. 2", "Stone no. 3", "Stone no. 5", "Stone no. 6"]
  sailed: List<Text> = [
    "Stone no. 4 54 barnacles Early 20 Middling 19 Late 15 Average score 59 Wisest so far",
    "Stone no. 1 212 barnacles Early 47 Middling 101 Late 64 Average score 43",
  ]

  expect tab.texts(css(".sailed li")) == sailed and not tab.is_visible("No stone has sailed yet.")
  expect barnacles_listed(tab) == 554 and read_settled(tab) == "554"
  expect read_tally(tab)[3..] == ["5,179", "7,120"]
  colors = enlarge(0, founders, tab).sample()

  // By the end of this minute, the sun has moved a long way.
  tab.set_gpu_drawing(false)
  for control in ["Back to the log", "Back to the sea", "Resume"] { tab.click(control) }
  fast_forward(60, tab)
  tab.click("Pause")
  tab.set_gpu_drawing(true)
  tab.click("Stones")
  expect enlarge(0, founders, tab).sample() == colors
  tab.click("Back to the log")

  viewer.resize(600, 800)
  wait(48ms)
  entries = tab.texts(css(".sailed li"))
  expect entries[entries.size - 2..] == sailed
  twin = twin_sea(more_ticks: 255 * 60)
  for entry in twin.sailed {
    picture = enlarge(entry.id, entry.pumice, tab)
    picture.expect_outline()
    picture.expect_shells(twin.population.colonies[entry.id], 4)
    tab.click("Back to the log")
  }
}
