// The windows that the layout is promised for, and checks of what fits them.
import shading { Vec2 }
import test_tabs { BoundingBox, BrowserTab, css }
import ./reading { tally_figures }
import ./viewer { Viewer }

// In these, every panel fits and is clear of the others, and so is whoever is followed.
pub const promised_windows: [(Int, Int); _] = [
  // Upright phones.
  (320, 568), (360, 640), (390, 844),
  // Phones on their sides, and then with the browser's bars showing.
  (568, 320), (667, 375), (844, 390), (568, 270), (640, 280), (740, 280),
  // Both sides of the main sizes in windows.css.
  (480, 800), (481, 800), (640, 480), (640, 481), (700, 500), (701, 500), (900, 600), (901, 600),
  // A laptop.
  (1440, 900),
]

// In these too, the caption, the key, the tally, a larva's card and the log can be read. Nothing
// more is promised, since some of the six that this adds are smaller than any phone.
pub const readable_windows: List<(Int, Int)> =
  promised_windows[..] + [(300, 480), (390, 780), (480, 300), (480, 480), (640, 240), (1200, 750)]

pub const panels = ".heading, .story, .tally, .controls button, .zoom button"

pub fn are_apart(a: BoundingBox, b: BoundingBox) -> Bool {
  a.x + a.width <= b.x or b.x + b.width <= a.x or a.y + a.height <= b.y or b.y + b.height <= a.y
}

pub fn is_inside(part: BoundingBox, width: Int, height: Int) -> Bool {
  0.0 <= part.x <= F64(width) - part.width and 0.0 <= part.y <= F64(height) - part.height
}

// It's in the window, isn't cut off, and is clear of the card, the tally and the buttons.
pub fn expect_readable(words: Str, tab: BrowserTab, width: Int, height: Int) {
  box = tab.bounding_box(css(words))
  expect is_inside(box, width, height)
  expect not tab.overflows_horizontally(css(words))
  for other in tab.bounding_boxes(css(".story, .tally, .controls button, .zoom button")) {
    expect other == box or are_apart(box, other)
  }
}

// A square that reaches this far from a pixel is in the window, and no panel is over it.
pub fn expect_uncovered(pixel: Vec2, reach: F32, viewer: Viewer) {
  (corner, side) = (pixel - reach, F64(reach * 2))
  expect corner.min(viewer.pixels - pixel - reach).min(Vec2.zero()) == Vec2.zero()
  square = BoundingBox { x: F64(corner.x), y: F64(corner.y), width: side, height: side }
  for panel in viewer.tab.bounding_boxes(css(panels)) { expect are_apart(square, panel) }
}

// Each part of the tally begins with its sign, which is under 8.5 pixels wide. There are at least
// four more between a sign and the figure on either side of it, and they're all on one line.
pub fn expect_tally_clear(tab: BrowserTab, width: Int, height: Int) {
  (parts, figures) = (tab.bounding_boxes(css(".tally div")), tab.bounding_boxes(css(tally_figures)))
  expect figures.all(figure => is_inside(figure, width, height) and figure.y == figures[0].y)
  expect not tab.overflows_horizontally(css(".tally, {tally_figures}"))
  for k in 1..5 {
    expect parts[k].x >= figures[k - 1].x + figures[k - 1].width + 4.0
    expect figures[k].x >= parts[k].x + 8.5 + 4.0
  }
}

// Nothing in the open log overflows sideways, and this stone can be scrolled to and seen large.
pub fn expect_log_fits(id: Size, tab: BrowserTab, width: Int, height: Int) {
  expect is_inside(tab.bounding_box(css(".log")), width, height)
  expect is_inside(tab.bounding_box("Back to the sea"), width, height)
  expect not tab.overflows_horizontally(css(".log, .log > header, .drawer, .drawer li, .label"))

  tab.click(css("#picture-{id}"))
  for part in [".large", ".large .plate", ".large .label", ".large button"] {
    expect is_inside(tab.bounding_box(css(part)), width, height)
  }

  picture = tab.bounding_box(css(".large .plate"))
  expect (picture.width - picture.height).abs() < 1.0
  expect picture.width > tab.bounding_box(css("#picture-{id}")).width * 1.5
  expect not tab.overflows_horizontally(css(".large, .large .label"))
  tab.click("Back to the log")
}
