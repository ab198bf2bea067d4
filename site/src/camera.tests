import page { Rect }
import shading { vec2 }
import ./sea/portrait { Outline }
import ./sea/sea { add_drifter, send_off }

const extent = vec2(80, 50)

test "zooming keeps the place under the pointer where it is" {
  var lens = Camera()
  lens.pinch(vec2(40, -25), 4, Vec2.zero(), extent)
  expect lens.window(extent) == Camera2d { top_left: vec2(10, -31.25), size: vec2(40, 25) }
}

test "looking around never takes the window out of the sea" {
  var lens = Camera()
  lens.pinch(Vec2.zero(), 2, vec2(500, -500), extent)
  expect lens.window(extent) == Camera2d { top_left: vec2(-80, 0), size: extent }
  lens.pinch(vec2(-70, 40), 0.01, Vec2.zero(), extent)
  expect lens.window(extent) == Camera().window(extent)
}

// ## Following

// The card, the heading, the tally and the buttons, as they lie in a window.
fn screen(width: Int, height: Int, panels: [(F64, F64, F64, F64)]) -> Overlay {
  Overlay {
    width,
    height,
    panels: panels.map(((x, y, across, down)) => Rect { x, y, width: across, height: down }),
  }
}

const small_phone = screen(320, 568, [
  (6, 6, 308, 198), (6, 210, 308, 52), (15, 424, 290, 49), (6, 484, 308, 68), (194, 384, 104, 32),
])

const phone = screen(390, 780, [
  (6, 6, 378, 198), (6, 210, 378, 72), (50, 672, 290, 49), (12, 732, 366, 32), (264, 632, 104, 32),
])

const phone_on_its_side = screen(568, 320, [
  (302, 6, 260, 198), (6, 6, 289, 71), (139, 228, 290, 49), (56, 282, 455, 32), (16, 188, 104, 32),
])

const laptop = screen(1200, 750, [
  (874, 19, 304, 212), (22, 19, 397, 94), (22, 679, 404, 55), (722, 702, 455, 32),
  (1074, 639, 104, 32),
])

const screens = [small_phone, phone, phone_on_its_side, laptop]

data Visit { screen: Overlay, sea: Sea, lens: Camera = Camera() }

fn visit_on(screen: Overlay) -> Visit {
  Visit { screen, sea: Sea(1, screen.size().x / screen.size().y) }
}

fn Visit.run(edit self, ticks: Int) {
  for _ in 0..ticks {
    @sea.step(@lens.overshoot)
    @lens.glide(@sea, @screen)
  }
}

fn Visit.window(self) -> Camera2d { @lens.window(@sea.current.extent) }

fn Visit.outline(self) -> Outline {
  id = @lens.followed else panic("nobody is followed")
  portrait.of(id, @sea)?.outline else panic("it has gone")
}

// How far a place is past the sea's edge. It's negative in the sea.
fn Visit.past_edge(self, at: Vec2) -> F32 {
  beyond = at.abs() - @sea.current.extent
  max(beyond.x, beyond.y)
}

// Whether the followed one and its ring are in the window, with no panel over them.
fn Visit.is_in_plain_sight(self) -> Bool {
  scale = @screen.size().x / @window().size.x
  pixel = (@outline().at - @window().top_left) * scale
  reach = (@outline().radius + 0.4) * scale + max(0.088 * scale, 2.2)
  side = F64(reach * 2)
  ring = Rect { x: F64(pixel.x - reach), y: F64(pixel.y - reach), width: side, height: side }
  reach <= pixel.x <= @screen.size().x - reach
    and reach <= pixel.y <= @screen.size().y - reach
    and not @screen.panels.any(panel => panel.overlaps(ring))
}

fn Visit.shows(self, part: Camera2d) -> Bool {
  (@window().top_left - part.top_left).length() + (@window().size - part.size).length() < 0.01
}

fn Visit.shows_whole_sea(self) -> Bool { @shows(Camera().window(@sea.current.extent)) }

// The founders' stone has been pulled by its largest barnacle, which is then followed in a paused
// sea. `share` is how far it was pulled toward the sea's corner.
fn founder_at(share: Vec2, screen: Overlay) -> Visit {
  var visit = visit_on(screen)
  founder = visit.sea.population.colonies[0].barnacles.max_by(barnacle => barnacle.radius)?.id
  visit.lens.follow(founder else panic("the stone is bare"))
  visit.sea.grab(visit.outline().at)
  visit.sea.drag(share * visit.sea.current.extent)
  for _ in 0..180 { visit.sea.step() }
  visit.sea.let_go()
  visit.sea.toggle_pause()
  visit
}

test "a barnacle anywhere in the sea comes into plain sight, at any close zoom" {
  set_time_limit(4m)
  var visit = founder_at(vec2(each(-1, 0, 1), each(-1, 0, 1)) * 0.99, each(screens))
  expect visit.past_edge(visit.outline().at) < 0
  for zoom in [F32(3), 6, 8, 4, 3] {
    visit.lens.zoom_to(zoom)
    visit.run(240)
    expect visit.is_in_plain_sight()
  }

  visit.lens.stop_following()
  visit.run(240)
  expect visit.shows_whole_sea()
}

test "a larva in each corner of the sea comes into plain sight" {
  set_time_limit(4m)
  var visit = visit_on(each(screens))
  corner = vec2(each(-1, 1), each(-1, 1)) * visit.sea.current.extent
  visit.lens.follow(add_drifter(edit visit.sea, corner))
  visit.sea.toggle_pause()
  visit.run(240)
  expect visit.is_in_plain_sight()
}

test "a swimming larva stays in plain sight, however close the view" {
  set_time_limit(4m)
  var visit = visit_on(each(screens))
  visit.lens.follow(each(300, 700, 1100))
  visit.lens.zoom_to(8)
  visit.run(240)
  for _ in 0..300 {
    visit.run(1)
    expect visit.is_in_plain_sight()
  }
}

test "the view doesn't chase a barnacle whose stone has sailed out of the sea" {
  set_time_limit(2m)
  var visit = founder_at(vec2(0.6, -0.6), laptop)
  visit.run(240)
  visit.sea.toggle_pause()
  send_off(edit visit.sea, 0)
  while visit.past_edge(visit.outline().at) < 0 {
    expect visit.is_in_plain_sight()
    visit.run(1)
  }

  while visit.past_edge(visit.outline().at) < 3 { visit.run(1) }
  was = visit.window()
  while visit.sea.raft.stone(0) is not none {
    visit.run(1)
    expect visit.shows(was)
  }
}

test "a stone that has sailed past the sea's edge doesn't vanish while the view shows it" {
  set_time_limit(2m)

  // A walker would also keep it afloat, so the founders are given time to leave.
  var visit = founder_at(vec2(0.4, 0), laptop)
  visit.sea.toggle_pause()
  visit.run(600)
  send_off(edit visit.sea, 0)
  var last = copy visit.sea.raft.stones[0]
  while visit.sea.raft.stone(0) is some(stone) {
    last = stone
    visit.run(1)
  }

  half = visit.window().size / 2
  beyond = (last.at - visit.window().top_left - half).abs() - half
  expect max(beyond.x, beyond.y) > last.pumice.bound()
}

test "the view holds still while a stone is held, even at the sea's edge" {
  set_time_limit(2m)
  var visit = founder_at(vec2(0.95, -0.95), laptop)
  visit.run(240)
  was = visit.window()
  visit.sea.toggle_pause()
  visit.sea.grab(visit.outline().at)
  visit.sea.drag(Vec2.zero())
  visit.run(120)
  expect visit.outline().at.length() < 10 and visit.shows(was)
}

test "zooming all the way out shows the whole sea, even while following" {
  set_time_limit(2m)
  var visit = founder_at(vec2(0.95, -0.95), phone)
  visit.run(240)
  visit.lens.zoom_to(1)
  visit.run(240)
  expect visit.shows_whole_sea() and visit.lens.followed is not none
}
