// What the page does while it's paused.
import shading { vec2 }
import test_tabs { css, wait }
import ./testing/reading { paused_caption, read_caption, read_tally }
import ./testing/twins { tally_of, twin_sea }
import ./testing/visits { as_a_stone_sets_off, open_before_the_gpu, open_sea }

with test_tabs

test "a paused page says why a stone doesn't move" {
  set_time_limit(4m)
  viewer = open_sea(is_drawn: false)
  viewer.tab.click("Pause")
  expect read_caption(viewer.tab) == paused_caption

  (from, to) = (twin_sea().raft.stones[1].at, vec2(-25, 5))
  viewer.start_drag(from, to)
  wait(1s)
  viewer.tab.pointer_up()
  viewer.play_for(1s)
  expect viewer.color_at(from).is_stone() and not viewer.color_at(to).is_stone()
  expect read_caption(viewer.tab) == paused_caption
}

test "asking for a stone or for larvae resumes the sea" {
  set_time_limit(4m)
  var twin = twin_sea()
  (viewer, released) = (open_sea(), twin.population.census().released)
  viewer.tab.click("Pause")
  viewer.tab.click("New stone")
  twin.raise_stone()
  expect viewer.tab.is_visible("Pause") and not viewer.tab.is_visible("Resume")
  viewer.play_for(3s)
  expect viewer.color_at(twin.raft.stones[4].at).is_stone()

  viewer.tab.set_gpu_drawing(false)
  viewer.tab.click("Pause")
  viewer.tab.click("More larvae")
  counts = read_tally(viewer.tab)
  expect viewer.tab.is_visible("Pause") and counts[4] == (released + 420).with_commas()
  wait(1s)
  expect read_tally(viewer.tab) != counts
}

test "a paused page still warns of a leaving stone, which can still be caught" {
  set_time_limit(8m)
  (viewer, twin) = as_a_stone_sets_off()
  viewer.tab.click("Pause")
  expect viewer.tab.has_text(css(".caption"), "Catch it to keep it.")

  viewer.click(twin.raft.stones[0].at)
  wait(1s)
  expect viewer.tab.is_visible("Resume") and read_caption(viewer.tab) == paused_caption
  expect read_tally(viewer.tab) == tally_of(twin)
}

test "a page that's paused before the GPU is ready stays paused" {
  set_time_limit(4m)
  tab = open_before_the_gpu(1280, 800).tab
  tab.click("Pause")
  counts = read_tally(tab)
  wait(3s)
  expect tab.count(css(".caption")) == 1 and tab.is_visible("Resume")
  expect read_tally(tab) == counts
}
