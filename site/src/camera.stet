// The part of the sea that the window shows. Throughout, `extent` reaches from the middle of the
// sea to its corner.
import shading { Camera2d, Vec2, clamp, mix }

pub const most_zoom: F32 = 8

// `zoom` glides toward `wanted_zoom`. At 1.0, the whole sea is in view.
pub type Camera { center: Vec2 = Vec2.zero(), zoom: F32 = 1.0, pub readonly wanted_zoom: F32 = 1.0 }

pub fn Camera.new() -> Camera { Camera {} }

pub fn Camera.window(self, extent: Vec2) -> Camera2d {
  Camera2d { top_left: @center - extent / @zoom, size: extent * 2 / @zoom }
}

// Zooms about a place, and then slides that place across the window by `shift`.
pub fn Camera.pinch(edit self, about: Vec2, factor: F32, shift: Vec2, extent: Vec2) {
  zoom = clamp(@zoom * factor, 1, most_zoom)
  @center = about + (@center - about - shift) * (@zoom / zoom)
  (@zoom, @wanted_zoom) = (zoom, zoom)
  @stay_inside(extent)
}

pub fn Camera.zoom_to(edit self, zoom: F32) { @wanted_zoom = clamp(zoom, 1, most_zoom) }

// Moves a tick's worth toward the wanted zoom, and toward a place if there's one to keep in view.
pub fn Camera.glide(edit self, toward: Vec2?, extent: Vec2) {
  @zoom = mix(@zoom, @wanted_zoom, 0.05)
  @center = @center.mix(toward else @center, 0.05)
  @stay_inside(extent)
}

fn Camera.stay_inside(edit self, extent: Vec2) {
  slack = extent - extent / @zoom
  @center = @center.min(slack).max(slack * -1)
}
