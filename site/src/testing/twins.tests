// The page always begins with the same sea, so a twin of it says what to expect, and where to look.
import shading { Vec2 }
import ../panels/verdict
import ../rules/population { Census }
import ../sea/portrait { Outline }
import ../sea/sea { Sea }
import ./reading { read_card }
import ./viewer { Viewer }

// Three ticks pass in `open_sea`.
pub fn twin_sea(more_ticks: Int = 0, aspect: F32 = 1.6) -> Sea {
  var twin = Sea(1, aspect)
  for _ in 0..3 + more_ticks { twin.step() }
  twin
}

// The figures that the page should show for this sea.
pub fn tally_of(sea: Sea) -> List<Text> {
  Census { drifting, exploring, settled, lost, released } = sea.population.census()
  [drifting, exploring, settled, lost, released].map(count => count.with_commas())
}

pub fn outline_of(id: Int, twin: Sea) -> Outline {
  portrait.of(id, twin)?.outline else panic("it has gone")
}

pub fn place_of(id: Int, twin: Sea) -> Vec2 { outline_of(id, twin).at }

// The sea has to be in full view. This leaves out its top and bottom, where the panels are.
pub fn click_one_that_says(words: Str, viewer: Viewer, twin: Sea) {
  id = twin.population.larvae.keys().first_where(
    id => verdict.on(portrait.of(id, twin)) == words
      and place_of(id, twin).y.abs() < 33
      and portrait.nearest(twin, place_of(id, twin), 1) == id
  ) else panic("no larva says {words}")
  viewer.click(place_of(id, twin))
  expect read_card(viewer.tab)[..2] == ["Larva no. {(id + 1).with_commas()}", words]
}
