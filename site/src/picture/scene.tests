// The picture at dusk and at night. app.tests looks at it by day.
import shading { direction, vec2 }
import test_tabs { css }
import ../sea/pumice { from_grains, point_of }
import ../testing/looking { Color, spokes }
import ../testing/reading { read_tally }
import ../testing/twins { tally_of, twin_sea }
import ../testing/viewer { Viewer }
import ../testing/visits { left_alone_for }

with test_tabs

// The page and its twin, paused and drawn this long after they opened.
fn drawn_after(seconds: Int) -> (Viewer, Sea) {
  (viewer, twin) = (left_alone_for(seconds, 480, 300), twin_sea(more_ticks: seconds * 60))
  viewer.play_for(48ms)

  // If the two had drifted apart, the twin would point at the wrong places.
  expect read_tally(viewer.tab) == tally_of(twin)
  (viewer, twin)
}

fn mean(colors: [Color]) -> Color {
  Color {
    r: colors.sum(color => color.r) / colors.size,
    g: colors.sum(color => color.g) / colors.size,
    b: colors.sum(color => color.b) / colors.size,
  }
}

// The mean color of the empty water along a line across the window.
fn water_along(y: F32, viewer: Viewer, twin: Sea) -> Color {
  places = List
    .filled_by(30, k => vec2(F32(k * 5 - 72), y))
    .filter(
      at => twin.raft.stones.all(stone => stone.outside(at) > 3)
        and twin.population.larvae.all((_, larva) => (twin.pose(larva).0 - at).length() > 1.5)
    )
  expect places.size > 10
  mean(places.map(at => viewer.color_at(at)))
}

// The mean color of the lit sides of the first founders, which have the largest shells.
fn shell_walls(viewer: Viewer, twin: Sea) -> Color {
  mean(twin.population.colonies[0].barnacles[..12].map(barnacle => {
    center = twin.raft.stones[0].to_sea(point_of(barnacle.spot))
    viewer.color_at(center + direction(4.3) * from_grains(barnacle.radius) * 0.7)
  }))
}

test "at dusk the water is gilded on the sun's side, and shells are lit warmly" {
  set_time_limit(6m)
  (viewer, twin) = drawn_after(42)

  // At noon the water has almost no red in it, and shells are nearly white.
  (sunward, away) = (water_along(-45, viewer, twin), water_along(45, viewer, twin))
  expect away.is_water() and 10 < away.r and away.g < 42
  expect sunward.r > away.r + 20 and sunward.b > sunward.r + 20
  walls = shell_walls(viewer, twin)
  expect walls.r > 220 and walls.r > walls.b + 45
}

test "at night the water is dark, shells are moonlit, and gold hatchlings swim over their stone" {
  set_time_limit(6m)
  (opened, twin) = drawn_after(59)
  var viewer = copy opened

  // At noon the water's green is over 50.
  for y in [F32(-45), 45] {
    dark = water_along(y, viewer, twin)
    expect dark.is_water() and dark.r < 10 and 10 < dark.g < 40
  }

  walls = shell_walls(viewer, twin)
  expect 110 < walls.r < 180 and walls.b > walls.r + 20

  // Only a hatchling is this shy of landing. These have come up to the surface.
  stone = twin.raft.stones[0]
  hatchlings = twin.population.larvae.values().filter_map(larva => match larva.activity {
    :drifting(swim) if swim.shy_for > 10 * 60 and swim.depth == 0 => swim.at
    else => none
  })

  viewer.zoom_in_on(stone.at)
  in_view = hatchlings.filter(at => viewer.shows(at) and stone.outside(at) < 0)
  expect in_view.size >= 5
  for at in in_view { expect viewer.color_at(at).is_gold() }

  // A shell still shows that it settled early.
  first = twin.population.colonies[0].barnacles[0]
  center = stone.to_sea(point_of(first.spot))
  lid = spokes(from_grains(first.radius) * 0.2)
  expect lid.any(spoke => viewer.color_at(center + spoke).is_gold())
}
