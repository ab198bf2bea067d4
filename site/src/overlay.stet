// The panels that lie over the sea, and where they leave it in view. Lengths are in CSS pixels.
import page { Rect }
import shading { Vec2, vec2 }

// Each of these matches one panel.
pub const selectors = [".heading", ".story", ".tally", ".controls", ".zoom > *"]

pub data Overlay { width: Int, height: Int, panels: List<Rect> }

pub fn measure() -> Overlay {
  (width, height) = Window.size()
  panels = selectors.filter_map(selector => page.rect(selector))
  Overlay { width: max(width, 1), height: max(height, 1), panels }
}

pub fn Overlay.size(self) -> Vec2 { vec2(F32(@width), F32(@height)) }

// Where to show something that reaches this far each way: as near to the middle as the panels
// allow. If it's too large for any gap, it goes in the widest.
pub fn Overlay.place_for(self, reach: Int) -> Vec2 {
  for room in reverse 0..=reach {
    if @nearest_gap(F64(room)) is some(place) { return place }
  }

  @size() / 2
}

// Each way, the nearest place is either in line with the middle or up against a panel.
fn Overlay.nearest_gap(self, reach: F64) -> Vec2? {
  (width, height) = (F64(@width), F64(@height))
  columns = [width / 2]
    + @panels.flat_map(panel => [(panel.x - reach).floor(), (panel.x + panel.width + reach).ceil()])
  rows = [height / 2] + @panels.flat_map(panel => [
    (panel.y - reach).floor(),
    (panel.y + panel.height + reach).ceil(),
  ])

  var places = List<Vec2>()
  for x in columns.filter(column => reach <= column <= width - reach) {
    for y in rows.filter(row => reach <= row <= height - reach) {
      square = Rect { x: x - reach, y: y - reach, width: reach * 2, height: reach * 2 }
      if not @panels.any(panel => panel.overlaps(square)) { places.push(vec2(F32(x), F32(y))) }
    }
  }

  places.min_by(place => (place - @size() / 2).length())
}
