// The part of the sea that the window shows. Throughout, `extent` reaches from the middle of the
// sea to its corner.
import shading { Camera2d, Vec2, clamp, mix }
import ./sea/portrait
import ./sea/sea { Sea }

pub const most_zoom: F32 = 8
const following_zoom: F32 = 3

// `zoom` glides toward `wanted_zoom`. At 1.0, the whole sea is in view. `followed` is the id of
// the larva that the viewer is following.
pub type Camera {
  center: Vec2 = Vec2.zero(),
  zoom: F32 = 1.0,
  pub readonly wanted_zoom: F32 = 1.0,
  pub readonly followed: Int? = none,
}

pub fn Camera.new() -> Camera { Camera {} }

pub fn Camera.window(self, extent: Vec2) -> Camera2d {
  Camera2d { top_left: @center - extent / @zoom, size: extent * 2 / @zoom }
}

// Zooms about a place, and then slides that place across the window by `shift`.
pub fn Camera.pinch(edit self, about: Vec2, factor: F32, shift: Vec2, extent: Vec2) {
  zoom = clamp(@zoom * factor, 1, most_zoom)
  @center = about + (@center - about - shift) * (@zoom / zoom)
  (@zoom, @wanted_zoom) = (zoom, zoom)
  @stay_inside(extent)
}

pub fn Camera.zoom_to(edit self, zoom: F32) { @wanted_zoom = clamp(zoom, 1, most_zoom) }

pub fn Camera.follow(edit self, id: Int) {
  @followed = id
  @zoom_to(max(@wanted_zoom, following_zoom))
}

pub fn Camera.stop_following(edit self) {
  if @followed is not none { @zoom_to(1) }
  @followed = none
}

// Moves a tick's worth toward the wanted zoom, and toward whoever is followed.
pub fn Camera.glide(edit self, sea: Sea) {
  @zoom = mix(@zoom, @wanted_zoom, 0.05)

  // If the camera chased a stone that's being dragged, the stone would run away with it.
  if sea.raft.held() is none and @followed is some(id) {
    @center = @center.mix(portrait.of(id, sea)?.outline?.at else @center, 0.05)
  }

  @stay_inside(sea.current.extent)
}

fn Camera.stay_inside(edit self, extent: Vec2) {
  slack = extent - extent / @zoom
  @center = @center.min(slack).max(slack * -1)
}
