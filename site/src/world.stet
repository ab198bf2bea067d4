// The page's one sea, the viewer's window on it, and what the viewer can do to them.
import shading { Camera2d, Vec2 }
import ./camera { Camera }
import ./overlay { Overlay }
import ./rules/population { Census }
import ./sea/portrait { Portrait }
import ./sea/sea { Sea }

const seed = 1

// The GPU keeps nothing from frame to frame, so the sea survives losing it.
pub var sea = first_sea()
var is_laid_out = false
pub var lens = Camera()
pub var has_dragged = false

pub live followed: Int? = @lens.followed
pub live census: Census = @sea.population.census()
pub live subject: Portrait? = if @followed is some(id) { portrait.of(id, @sea) } else { none }
pub live can_stick: Bool = @followed is some(id) and @sea.population.can_stick(id)
pub live is_holding: Bool = @sea.raft.held() is not none

// This stands in until the window's shape is known.
fn first_sea() -> Sea { Sea(seed, 1.6) }

// The sea is laid out afresh when the window's shape is first known, unless the viewer has already
// added to it. The buttons work while the page waits for a GPU.
pub fn reshape(aspect: F32) {
  claim @is_laid_out
  claim if old @is_laid_out { identical(@sea.population, old @sea.population) }

  if @is_laid_out { return @sea.reshape(aspect, @lens.overshoot) }
  var fresh = Sea(seed, aspect)
  if @sea.is_paused { fresh.toggle_pause() }
  @sea = fresh
  @is_laid_out = true
}

pub fn step(overlay: Overlay) {
  @sea.step(@lens.overshoot)
  @lens.glide(@sea, overlay)
}

pub fn toggle_pause() { @sea.toggle_pause() }

// ## Looking

// The part of the sea that the window shows.
pub fn window() -> Camera2d { @lens.window(@sea.current.extent) }

pub fn pinch(about: Vec2, factor: F32, shift: Vec2) {
  @lens.pinch(about, factor, shift, @sea.current.extent)
}

pub fn zoom_by(factor: F32) { @lens.zoom_to(@lens.wanted_zoom * factor) }

pub fn whoever_is_at(place: Vec2) -> Int? {
  portrait.nearest(@sea, place, window().size.length() * 0.012)
}

// Follows whoever was found. If nobody was, it stops following.
pub fn pick(found: Int?) {
  if found is some(id) { @lens.follow(id) } else { stop_following() }
}

pub fn follow_another() {
  if portrait.worth_following(@sea, @followed) is some(id) { @lens.follow(id) }
}

pub fn stop_following() { @lens.stop_following() }

// ## Meddling

pub fn grab(at: Vec2) { @sea.grab(at) }

pub fn drag(to: Vec2) {
  @has_dragged = true
  @sea.drag(to)
}

pub fn let_go() { @sea.let_go() }

pub fn send_on(stone: Size) { @sea.send_on(stone) }

pub fn keep(stone: Size) { @sea.keep(stone) }

// Tells the followed larva to stick.
pub fn stick() {
  // Every larva but the followed one is as it was, and the viewer goes on following.
  claim every id: Int {
    old @lens.followed == id
      or identical(@sea.population.larvae.get(id), (old @sea).population.larvae.get(id))
  }

  claim identical(@lens, old @lens)

  // Laying the sea out afresh would take the barnacle back.
  claim @is_laid_out or identical(@sea, old @sea)

  if @followed is some(id) and @sea.stick(id) { @is_laid_out = true }
}

pub fn release_cloud() {
  claim @is_laid_out

  @is_laid_out = true
  @sea.release_cloud_in_open_water()
}

pub fn raise_stone() {
  claim @is_laid_out

  @is_laid_out = true
  @sea.raise_stone()
}
