// The page's one sea, the viewer's window on it, and what the viewer can do to them.
import shading { Camera2d, Vec2 }
import ./camera { Camera }
import ./overlay { Overlay }
import ./rules/population { Census, Population }
import ./sea/portrait { Portrait }
import ./sea/sea { Sea }

const seed = 1

// The GPU keeps nothing from frame to frame, so the sea survives losing it.
pub var sea = first_sea()
pub var lens = Camera()
pub var has_dragged = false

// Who was in the sea as the page opened. This is none from the first frame on.
var opening_population: Population? = @sea.population

pub live followed: Int? = @lens.followed
pub live census: Census = @sea.population.census()
pub live subject: Portrait? = if @followed is some(id) { portrait.of(id, @sea) } else { none }
pub live can_stick: Bool = @followed is some(id) and @sea.population.can_stick(id)
pub live is_holding: Bool = @sea.raft.held() is not none

// This stands in until the window's shape is known.
fn first_sea() -> Sea { Sea(seed, 1.6) }

// The first frame lays the sea out afresh for its window. But the buttons work while the page waits
// for a GPU, so if the viewer has changed who's in the sea, it's kept.
pub fn reshape(aspect: F32) {
  claim @opening_population is none
  claim old @opening_population == old @sea.population
    or identical(@sea.population, old @sea.population)

  is_untouched = @opening_population.take() is some(opening) and opening == @sea.population
  if not is_untouched { return @sea.reshape(aspect, @lens.overshoot) }
  var fresh = Sea(seed, aspect)
  if @sea.is_paused { fresh.toggle_pause() }
  @sea = fresh
}

pub fn step(overlay: Overlay) {
  @sea.step(@lens.overshoot)
  @lens.glide(@sea, overlay)
}

pub fn toggle_pause() { @sea.toggle_pause() }

// ## Looking

// The part of the sea that the window shows.
pub fn window() -> Camera2d { @lens.window(@sea.current.extent) }

pub fn pinch(about: Vec2, factor: F32, shift: Vec2) {
  @lens.pinch(about, factor, shift, @sea.current.extent)
}

pub fn zoom_by(factor: F32) { @lens.zoom_to(@lens.wanted_zoom * factor) }

pub fn whoever_is_at(place: Vec2) -> Int? {
  portrait.nearest(@sea, place, window().size.length() * 0.012)
}

// Follows whoever was found. If nobody was, it stops following.
pub fn pick(found: Int?) {
  if found is some(id) { @lens.follow(id) } else { stop_following() }
}

pub fn follow_another() {
  if portrait.worth_following(@sea, @followed) is some(id) { @lens.follow(id) }
}

pub fn stop_following() { @lens.stop_following() }

// ## Meddling

pub fn grab(at: Vec2) { @sea.grab(at) }

pub fn drag(to: Vec2) {
  @has_dragged = true
  @sea.drag(to)
}

pub fn let_go() { @sea.let_go() }

pub fn send_on(stone: Size) { @sea.send_on(stone) }

pub fn keep(stone: Size) { @sea.keep(stone) }

// Tells the followed larva to stick.
pub fn stick() {
  // Every larva but the followed one is as it was, and the viewer goes on following.
  claim every id: Int {
    old @lens.followed == id
      or identical(@sea.population.larvae.get(id), (old @sea).population.larvae.get(id))
  }

  claim identical(@lens, old @lens)

  if @followed is some(id) { @sea.stick(id) }
}

pub fn release_cloud() { @sea.release_cloud_in_open_water() }

pub fn raise_stone() { @sea.raise_stone() }
