// The part of the sea that the window shows. Throughout, `extent` reaches from the middle of the
// sea to its corner.
import shading { Camera2d, Vec2, clamp, mix }
import ./overlay { Overlay }
import ./picture/marker
import ./sea/geometry { past_edge }
import ./sea/portrait { Outline }
import ./sea/sea { Sea }

pub const most_zoom: F32 = 8
const following_zoom: F32 = 3

// Each tick, the camera goes this share of the way that it has left to go.
const easing: F32 = 0.05

// The ring around whoever is followed keeps this many pixels from a panel.
const ring_gap = 3

// `zoom` glides toward `wanted_zoom`. At 1.0, the whole sea is in view. `followed` is the id of
// the larva that the viewer is following, and `last_seen` is where in the sea it was a tick ago.
// `overshoot` is how far the window may be past the sea's edge.
pub type Camera {
  center: Vec2 = Vec2.zero(),
  zoom: F32 = 1.0,
  pub readonly wanted_zoom: F32 = 1.0,
  pub readonly followed: Int? = none,
  last_seen: Vec2? = none,
  pub readonly overshoot: Vec2 = Vec2.zero(),
}

pub fn Camera.new() -> Camera { Camera {} }

pub fn Camera.window(self, extent: Vec2) -> Camera2d {
  Camera2d { top_left: @center - extent / @zoom, size: extent * 2 / @zoom }
}

// Zooms about a place, and then slides that place across the window by `shift`.
pub fn Camera.pinch(edit self, about: Vec2, factor: F32, shift: Vec2, extent: Vec2) {
  zoom = clamp(@zoom * factor, 1, most_zoom)
  @center = about + (@center - about - shift) * (@zoom / zoom)
  (@zoom, @wanted_zoom) = (zoom, zoom)
  @stay_inside(extent)
}

pub fn Camera.zoom_to(edit self, zoom: F32) { @wanted_zoom = clamp(zoom, 1, most_zoom) }

pub fn Camera.follow(edit self, id: Int) {
  (@followed, @last_seen) = (id, none)
  @zoom_to(max(@wanted_zoom, following_zoom))
}

pub fn Camera.stop_following(edit self) {
  if @followed is not none { @zoom_to(1) }
  @followed = none
}

// Moves a tick's worth toward the wanted zoom, and toward whoever is followed.
pub fn Camera.glide(edit self, sea: Sea, overlay: Overlay) {
  (extent, seen) = (sea.current.extent, @sighting(sea))
  @zoom = mix(@zoom, @wanted_zoom, easing)

  // If the camera chased a stone that's being dragged, the stone would run away with it.
  if sea.raft.held() is none {
    if seen is some(outline) { @chase(outline, overlay, extent) }
    @overshoot = if @follows_closely() {
      (@center.abs() - @slack(extent)).max(Vec2.zero())
    } else {
      @overshoot * (1 - easing)
    }
  }

  @last_seen = seen?.at
  @stay_inside(extent)
}

// Where the followed one is, for as long as any of it is in the sea.
fn Camera.sighting(self, sea: Sea) -> Outline? {
  outline = try portrait.of(try @followed, sea)?.outline
  if past_edge(outline.at, sea.current.extent) <= outline.radius { outline } else { none }
}

fn Camera.chase(edit self, outline: Outline, overlay: Overlay, extent: Vec2) {
  pixel = extent.y * 2 / @wanted_zoom / overlay.size().y
  reach = (marker.reach(outline, pixel) / pixel).ceil().to_int_clamped(0, overlay.height)
  off_center = (overlay.place_for(reach + ring_gap) / overlay.size() - 0.5) * @window(extent).size

  // Easing alone would trail a swimmer, by enough to put it behind a panel.
  @center += outline.at - (@last_seen else outline.at)
  @center = @center.mix(outline.at - off_center, easing)
}

// A turn of the wheel and back may end a hair short of where it began.
fn Camera.follows_closely(self) -> Bool {
  @followed is not none and @wanted_zoom > following_zoom - 0.01
}

// How far the center can go before the window meets the sea's edge.
fn Camera.slack(self, extent: Vec2) -> Vec2 { extent - extent / @zoom }

fn Camera.stay_inside(edit self, extent: Vec2) {
  limit = @slack(extent) + @overshoot
  @center = @center.min(limit).max(limit * -1)
}
