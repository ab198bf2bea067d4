import random
import shading { Vec2, direction, vec2 }
import test_tabs { css, open_tab }
import ./picture/light { Light }
import ./picture/stones
import ./sea/pumice { from_grains, point_of }
import ./sea/sea { Sea }
import ./testing/looking { spokes }
import ./testing/reading { read_caption, read_names, read_released, read_tally, read_title }
import ./testing/twins { tally_of, twin_sea }
import ./testing/viewer { Viewer }
import ./testing/visits { open_before_the_gpu, open_sea }

with test_tabs

test "larvae are specks in blue water, gold when fresh and violet when tired" {
  set_time_limit(4m)
  (twin, is_fresh) = (twin_sea(), each(true, false))
  at = twin.population.larvae.values()
      .filter(larva => if is_fresh {
        larva.reserve.energy > 5500
      } else {
        larva.reserve.energy < 1600
      })
      .map(larva => twin.pose(larva).0)
      .first_where(place => is_in_plain_sight(place, twin))
    else panic("no such larva is in plain sight")

  viewer = close_up_of(at)
  expect if is_fresh { viewer.color_at(at).is_gold() } else { viewer.color_at(at).is_violet() }
  expect [0, 2, 4].any(angle => viewer.color_at(at + direction(F32(angle)) * 1.5).is_water())
}

// Whether the larva at this place is clear of the page's panels, the stones and other larvae.
fn is_in_plain_sight(at: Vec2, twin: Sea) -> Bool {
  near = twin.population.larvae.count((_, larva) => (twin.pose(larva).0 - at).length() < 1.5)
  at.y.abs() < 20 and twin.raft.stone_at(at) is none and near == 1
}

// The sea as it opens, paused and seen from close by.
fn close_up_of(at: Vec2) -> Viewer {
  var viewer = open_sea(is_drawn: false)
  viewer.tab.click("Pause")
  viewer.zoom_in_on(at)
  viewer
}

test "a stone is drawn where it's dragged, and no longer where it was" {
  set_time_limit(4m)
  viewer = open_sea()
  (from, to) = (twin_sea().raft.stones[1].at, vec2(-25, -33))
  expect viewer.color_at(from).is_stone() and viewer.color_at(to).is_water()

  viewer.start_drag(from, to)
  viewer.play_for(1550ms)
  expect viewer.color_at(to).is_stone() and viewer.color_at(from).is_water()
  expect read_caption(viewer.tab) == "Tap any larva or barnacle to follow it."
}

test "a stone that's pulled away leaves bubbles and ripples where it was" {
  set_time_limit(4m)
  var viewer = open_sea(), twin = twin_sea()
  (from, to) = (twin.raft.stones[1].at, vec2(-10, -33))
  viewer.start_drag(from, to)
  viewer.play_for(800ms)
  viewer.tab.set_gpu_drawing(false)
  viewer.tab.pointer_up()
  viewer.tab.click("Pause")

  twin.grab(from)
  twin.drag(to)
  for _ in 0..48 { twin.step() }

  // These pixels cross a ripple, whose crest is brighter than the water on either side.
  ripple = twin.wake.ripples.first_where(one => one.height > 0.8) else panic("there's no ripple")
  greens =
    List.filled_by(24, k => viewer.color_at(ripple.at - ripple.radius * 0.7 + F32(k - 12) / 3).g)
  expect greens[9..14].any(crest => crest > max(greens[6], greens[17]) + 15)

  bubble = twin.wake.bubbles
      .filter(one => one.at.x < -50 and twin.raft.stone_at(one.at) is none)
      .max_by(one => one.radius)
    else panic("there are no bubbles")
  viewer.zoom_in_on(bubble.at)
  film = viewer.color_at(bubble.at + vec2(bubble.radius - 0.04, 0))
  expect film.r > 70 and film.b > 130
}

test "the wheel zooms in on what's under the pointer" {
  set_time_limit(4m)
  (viewer, stone) = (open_sea(), twin_sea().raft.stones[0])
  expect viewer.color_at(vec2(75, -20)).is_water() and stone.outside(vec2(75, -20) / 8) < 0
  viewer.tab.set_gpu_drawing(false)
  for _ in 0..20 { viewer.tab.scroll_by(css("canvas"), 0.0, -200.0) }
  viewer.play_for(48ms)
  expect viewer.color_at(vec2(75, -20)).is_stone() and viewer.tab.is_disabled("Zoom in")
}

test "a barnacle is white, around a lid that's gold if it settled early and violet if late" {
  set_time_limit(4m)
  (twin, is_early) = (twin_sea(), each(true, false))
  barnacles = twin.population.colonies[0].barnacles
  barnacle = barnacles[if is_early { 0 } else { barnacles.size - 1 }]
  center = twin.raft.stones[0].to_sea(point_of(barnacle.spot))
  viewer = close_up_of(center)

  radii = spokes(from_grains(barnacle.radius))
  expect radii.count(spoke => viewer.color_at(center + spoke * 0.75).is_white()) >= 2
  expect not radii.any(spoke => viewer.color_at(center + spoke * 1.05).is_white())
  lid = radii.map(spoke => viewer.color_at(center + spoke * 0.2))
  expect lid.any(color => if is_early { color.is_gold() } else { color.is_violet() })
}

test "walkers are drawn on their stone, and leave green footprints behind them" {
  set_time_limit(4m)
  var viewer = open_sea()
  viewer.play_for(2s)
  viewer.tab.set_gpu_drawing(false)
  viewer.tab.click("Pause")

  twin = twin_sea(more_ticks: 120)
  stone = twin.raft.stones[3]  // No button covers this one.
  print = stone.trail.footprints[0]
  (walker, _) = twin.pose(twin.population.larvae.get(print.walker) else panic("it has gone"))
  viewer.zoom_in_on(walker)
  expect viewer.color_at(walker).is_gold()

  // One of the stride's two dabs is three quarters of the way along it, and a little to one side.
  (from, to) = (stone.to_sea(point_of(print.from)), stone.to_sea(point_of(print.spot)))
  expect viewer.color_at(from + (to - from).rotate(vec2(0.75, 0.08))).is_green()
}

test "a tap on a barnacle tells its story, until the viewer stops following it" {
  set_time_limit(4m)
  (viewer, twin) = (open_sea(is_drawn: false), twin_sea())
  (tab, founder) = (viewer.tab, twin.population.colonies[0].barnacles[0])
  viewer.click(twin.raft.stones[0].to_sea(point_of(founder.spot)))
  expect read_title(tab) == "Barnacle no. {founder.id + 1}"
  expect tab.has_text(css(".story p"), "It chose early, and was easily pleased.")

  // The first to settle had nothing to go on but the texture.
  texture = founder.appraisal.texture
  expect tab.texts(css(".story b"))
    == ["{founder.reserve.energy / 60}", "{founder.reserve.standard()}", "{texture}"]
  expect tab.texts(css(".story dd")) == ["+{texture}", "+0", "+0", "−0"]

  tab.click("Stop following")
  expect tab.count(css(".story")) == 0
}

test "the card doesn't praise an early settler for a poor spot" {
  set_time_limit(4m)
  viewer = open_sea(1200, 750, is_drawn: false)
  viewer.tab.reload()  // The press has to come before the first tick.
  viewer.tab.click("Follow a larva")
  test_tabs.wait(8s)
  expect read_title(viewer.tab) == "Barnacle no. 3"
  expect viewer.tab.texts(css(".story b"))[2] == "41"
  expect viewer.tab.texts(css(".story p"))[0].starts_with("It chose early, and was easily pleased.")
}

test "a followed larva is brought to the middle of the window, with a ring around it" {
  set_time_limit(4m)
  var viewer = open_sea()
  viewer.tab.click("Pause")
  viewer.tab.click("Follow a larva")
  viewer.play_for(3s)

  // Places are now measured from the larva.
  viewer.window = shading.Camera2d { top_left: vec2(-80, -50) / 3, size: vec2(160, 100) / 3 }
  expect viewer.color_at(Vec2.zero()).is_gold()
  for k in 0..6 { expect viewer.color_at(direction(F32(k))).is_white() }
}

test "the sea is drawn again after the GPU is lost" {
  set_time_limit(4m)
  viewer = open_sea()
  viewer.tab.lose_gpu(missing_for: 1s)
  test_tabs.wait(2100ms)
  expect viewer.color_at(vec2(75, 0)).is_water()
}

test "the tally shows the census, and counts the larvae that the viewer releases" {
  set_time_limit(4m)
  (tab, census) = (open_sea().tab, twin_sea().population.census())
  tab.click("Pause")
  tab.click("More larvae")
  counts = [
    census.drifting + 420,
    census.exploring,
    census.settled,
    census.lost,
    census.released + 420,
  ]
  expect tab.texts(css(".tally dt")) == ["Drifting", "Exploring", "Settled", "Lost", "Released"]
  expect read_tally(tab) == counts.map(count => count.with_commas())
}

test "the sea and its counts outlast a pause, a resized window and a lost GPU" {
  set_time_limit(4m)
  var viewer = open_sea(is_drawn: false), twin = twin_sea()
  viewer.tab.click("More larvae")
  twin.release_cloud_in_open_water()
  test_tabs.wait(800ms)
  for _ in 0..48 { twin.step() }
  viewer.tab.click("Pause")

  for (width, height) in [(300, 480), (640, 240), (480, 480)] {
    viewer.resize(width, height)
    test_tabs.wait(200ms)
    expect read_tally(viewer.tab) == tally_of(twin)
  }

  viewer.tab.lose_gpu(missing_for: 1s)
  test_tabs.wait(2100ms)
  viewer.play_for(48ms)
  expect read_tally(viewer.tab) == tally_of(twin)

  // The sea has taken the window's new shape, and the stones are where they were.
  for stone in twin.raft.stones[1..] {
    expect viewer.color_at(stone.at + stone.at.normalize_or_zero() * 4).is_stone()
  }

  viewer.tab.set_gpu_drawing(false)
  viewer.tab.click("Resume")
  test_tabs.wait(1s)
  expect read_tally(viewer.tab) != tally_of(twin)
}

test "larvae that are released before the GPU is ready are still there once it is" {
  set_time_limit(4m)
  tab = open_before_the_gpu(480, 300).tab
  tab.click("More larvae")
  released = read_released(tab)
  expect tab.is_visible("This page needs a browser that has WebGPU.")

  test_tabs.wait(2200ms)
  expect not tab.is_visible("This page needs a browser that has WebGPU.")
  expect read_released(tab) == released
}

test "a stone that's asked for before the GPU is ready is still there once it is" {
  set_time_limit(4m)
  tab = open_before_the_gpu(390, 844).tab
  tab.click("New stone")
  test_tabs.wait(3s)
  expect not tab.is_visible("This page needs a browser that has WebGPU.")
  tab.click("Stones")
  expect read_names("afloat", tab) == List.filled_by(5, k => "Stone no. {k + 1}")
}

test "a new stone comes up in open water" {
  set_time_limit(4m)
  var twin = twin_sea()
  twin.raise_stone()
  (viewer, at) = (open_sea(), twin.raft.stones[4].at)
  expect viewer.color_at(at).is_water()
  viewer.tab.click("New stone")
  viewer.play_for(3s)
  expect viewer.color_at(at).is_stone()
}

test "a stone that's rising is drawn under one that's afloat" {
  set_time_limit(4m)
  var viewer = open_sea(is_drawn: false), twin = twin_sea()
  viewer.tab.click("New stone")
  twin.raise_stone()

  // The first stone is pulled over the one that's coming up.
  (from, to) = (twin.raft.stones[0].at, twin.raft.stones[4].at)
  viewer.start_drag(from, to)
  twin.grab(from)
  twin.drag(to)
  test_tabs.wait(1600ms)
  viewer.tab.pointer_up()
  for _ in 0..96 { twin.step() }
  viewer.tab.click("Pause")

  // These places are on the first stone, and within the outline that a rising one is drawn with.
  afloat = twin.raft.stones[0]
  shared = List
    .filled_by(126, k => direction(F32(k) / 20))
    .map(outward => afloat.to_sea(outward * (afloat.pumice.rim(outward) - 0.1)))
    .filter(
      at => twin.raft.stones[4..].any(
        rising => stones.color_at(stones.rock_of(rising), at, Light(0, 0.01)) is not none
      )
    )
  viewer.zoom_in_on(shared[0])
  in_view = shared.filter(at => viewer.shows(at))
  expect in_view.size >= 5
  for at in in_view { expect viewer.color_at(at).is_stone() }
}

test "the manta is a dark shape that passes under the water" {
  set_time_limit(4m)
  (viewer, twin) = (open_sea(), twin_sea(more_ticks: 21 * 60))
  ray = twin.visitor else panic("the manta is away")
  wing = ray.at + ray.heading.perpendicular() * 9
  expect viewer.color_at(wing).g > 50

  viewer.tab.set_frame_rate(10)
  viewer.play_for(21s)
  viewer.tab.set_frame_rate(60)
  test_tabs.wait(100ms)
  expect viewer.color_at(wing).g < 45
}

test "the buttons for larvae and stones go dead once the water is full" {
  tab = open_tab("/")
  for (button, presses) in [("More larvae", 5), ("New stone", 2)] {
    for _ in 0..presses { tab.click(button) }
    expect tab.is_disabled(button)
  }

  figures = read_tally(tab).map(text => text.replace(",", "").to_int() else panic("{text}"))
  expect figures[0] + figures[1] == 3600 and figures[..4].sum() == figures[4]
}

test "with six stones staying, there's no new one to be had, and none sets off" {
  set_time_limit(4m)
  tab = open_sea(is_drawn: false).tab
  for _ in 0..2 { tab.click("New stone") }
  expect tab.is_disabled("New stone")

  tab.set_frame_rate(10)
  for _ in 0..30 {
    test_tabs.wait(1s)
    expect read_caption(tab) == "Drag a stone through a cloud of larvae."
    expect tab.is_disabled("New stone")
  }
}

// The claim about who may make a sea doesn't say when they're called.
test "no run of buttons and keys takes back what the viewer has added" {
  set_time_limit(4m)
  var luck = random.new(1)
  tab = open_tab("/")
  tab.click("More larvae")
  counts = read_tally(tab)
  buttons = [
    "Follow a larva", "Stop following", "Pause", "Resume", "Zoom in", "Zoom out", "Show all",
  ]
  keys = ["escape", "space", "enter", "left", "down", "+", "0"]
  for _ in 0..200 {
    button = buttons[luck.below(buttons.size)]
    if tab.is_visible(button) and not tab.is_disabled(button) { tab.click(button) }
    expect read_tally(tab) == counts
    tab.press_in(css("canvas"), keys[luck.below(keys.size)])
    expect read_tally(tab) == counts
  }
}

test "Escape stops following a larva, and zooms back out" {
  tab = open_tab("/")
  tab.click("Follow a larva")
  expect tab.count(css(".story")) == 1 and not tab.is_disabled("Zoom out")
  tab.press("escape")
  expect tab.count(css(".story")) == 0 and tab.is_disabled("Zoom out")
}

test "the field guide opens and closes" {
  tab = open_tab("/")
  tab.click("About")
  expect tab.is_visible("One chance to settle")
  expect tab.has_text(css("dialog"), "“Stones” opens a log")
  expect tab.has_text(css("dialog"), "“Stick here” on its card")
  tab.click("Back to the sea")
  expect not tab.is_visible("One chance to settle")
}

test "a browser without a GPU is told what it needs" {
  expect open_tab("/").is_visible("This page needs a browser that has WebGPU.")
}
