// Where the panels are, in windows of many sizes.
import shading { Vec2 }
import test_tabs { BoundingBox, BrowserTab, css, open_blank_tab, wait }
import ./sea/pumice { point_of }
import ./testing/reading { tally_figures }
import ./testing/twins { click_one_that_says, twin_sea }
import ./testing/viewer { Viewer }
import ./testing/visits { as_a_stone_sets_off, left_alone_for, open_sea }

with test_tabs

const panels = ".heading, .story, .tally, .controls button, .zoom button"

// The card of a larva that's walking is the tallest.
fn following_a_walker(width: Int, height: Int) -> BrowserTab {
  tab = open_blank_tab()
  tab.resize(width, height)
  tab.visit("/")
  tab.click("Follow a larva")
  expect tab.count(css(".story dl")) == 1
  tab
}

fn are_apart(a: BoundingBox, b: BoundingBox) -> Bool {
  a.x + a.width <= b.x or b.x + b.width <= a.x or a.y + a.height <= b.y or b.y + b.height <= a.y
}

test "on a narrow phone, the zoom buttons don't cover the tally" {
  set_time_limit(2m)
  tab = following_a_walker(320, 568)
  expect are_apart(tab.bounding_box("Zoom out"), tab.bounding_box(css(".tally")))
}

test "on a phone that's on its side, the card doesn't cover the larva that it's about" {
  set_time_limit(2m)
  expect following_a_walker(667, 375).bounding_box(css(".story")).x > 667.0 / 2.0
}

test "on a phone, the card doesn't cover the caption" {
  set_time_limit(2m)
  tab = open_sea(390, 780).tab
  tab.click("Follow a larva")
  expect are_apart(tab.bounding_box(css(".story")), tab.bounding_box(css(".caption")))
}

fn is_inside(part: BoundingBox, width: Int, height: Int) -> Bool {
  0.0 <= part.x <= F64(width) - part.width and 0.0 <= part.y <= F64(height) - part.height
}

// A square that reaches this far from a pixel is in the window, and no panel is over it.
pub fn expect_uncovered(pixel: Vec2, reach: F32, viewer: Viewer) {
  (corner, side) = (pixel - reach, F64(reach * 2))
  expect corner.min(viewer.pixels - pixel - reach).min(Vec2.zero()) == Vec2.zero()
  square = BoundingBox { x: F64(corner.x), y: F64(corner.y), width: side, height: side }
  for panel in viewer.tab.bounding_boxes(css(panels)) { expect are_apart(square, panel) }
}

fn expect_no_button_alone(tab: BrowserTab) {
  buttons = tab.bounding_boxes(css(".controls button"))
  for button in buttons {
    expect buttons.count(other => (other.y - button.y).abs() < 8.0) >= 2
  }
}

// Each part of the tally begins with its sign, which is under 8.5 pixels wide. There are at least
// four more between a sign and the figure on either side of it, and they're all on one line.
pub fn expect_tally_clear(tab: BrowserTab, width: Int, height: Int) {
  (parts, figures) = (tab.bounding_boxes(css(".tally div")), tab.bounding_boxes(css(tally_figures)))
  expect figures.all(figure => is_inside(figure, width, height) and figure.y == figures[0].y)
  expect not tab.overflows_horizontally(css(".tally, {tally_figures}"))
  for k in 1..5 {
    expect parts[k].x >= figures[k - 1].x + figures[k - 1].width + 4.0
    expect figures[k].x >= parts[k].x + 8.5 + 4.0
  }
}

// These are phones, upright and on their sides, and both sides of each size where the styles
// change. The last three are phones on their sides with the browser's bars showing.
pub const sizes: [(Int, Int); _] = [
  (320, 568), (360, 640), (390, 844), (480, 800), (481, 800), (568, 320), (667, 375), (844, 390),
  (640, 480), (640, 481), (700, 500), (701, 500), (900, 600), (901, 600), (1440, 900),
  (568, 270), (640, 280), (740, 280),
]

test "each panel fits the window, and is clear of the others and of the followed larva" {
  set_time_limit(4m)
  (width, height) = each(sizes)
  tab = following_a_walker(width, height)
  larva = BoundingBox { x: F64(width / 2 - 8), y: F64(height / 2 - 8), width: 16.0, height: 16.0 }
  parts = tab.bounding_boxes(css(panels)) + [larva]
  expect parts.size == 13
  for index, part in parts {
    expect is_inside(part, width, height)
    for other in parts[..index] { expect are_apart(part, other) }
  }

  expect tab.bounding_boxes(css(tally_figures)).all(count => is_inside(count, width, height))
  expect_no_button_alone(tab)
  tab.click("About")
  expect is_inside(tab.bounding_box(css("dialog h2")), width, height)
}

// Other tests use these, some of which are smaller than any phone.
pub const other_sizes: [(Int, Int); _] = [
  (390, 780), (1200, 750), (480, 300), (300, 480), (640, 240), (480, 480),
]

pub fn expect_readable(words: Str, tab: BrowserTab, width: Int, height: Int) {
  box = tab.bounding_box(css(words))
  expect is_inside(box, width, height)
  expect not tab.overflows_horizontally(css(words))
  for other in tab.bounding_boxes(css(".story, .tally, .controls button, .zoom button")) {
    expect other == box or are_apart(box, other)
  }
}

test "the warning of a leaving stone and the tally can be read in every window, with or without a card" {
  set_time_limit(16m)
  var viewer = as_a_stone_sets_off().0
  viewer.tab.click("Pause")
  for has_card in [false, true] {
    if has_card { viewer.tab.click("Follow a larva") }
    expect viewer.tab.count(css(".story dl")) == if has_card { 1 } else { 0 }
    for (width, height) in sizes[..] + other_sizes {
      viewer.resize(width, height)
      wait(50ms)
      expect viewer.tab.has_text(css(".caption"), "Catch it to keep it.")
      expect_readable(".caption", viewer.tab, width, height)
      expect_tally_clear(viewer.tab, width, height)
      if not has_card or width > height or height > 600 {
        expect_readable(".key", viewer.tab, width, height)
      }

      if has_card and sizes.has((width, height)) {
        expect_readable(".story", viewer.tab, width, height)
      }
    }
  }
}

test "in a low window, the tally doesn't cover a walker's figures" {
  set_time_limit(4m)
  tab = left_alone_for(5).tab
  tab.click("Follow a larva")
  for (width, height) in [(568, 270), (640, 280), (740, 280)] {
    tab.resize(width, height)
    expect tab.texts(css(".story h2, .story dd")) == ["Larva no. 445", "+41", "+0", "+0", "−0"]
    for panel in [".story", ".heading", ".tally"] { expect_readable(panel, tab, width, height) }
  }
}

// The button takes some of the words' room. These are the longest that a walker and a drifter say,
// each with a second at which one does.
test "a larva's card fits every window with its button, whatever it says" {
  set_time_limit(8m)
  (words, seconds) = each(
    ("Too few others have walked here.", 5),
    ("Good, but it hopes for better.", 6),
    ("Fresh, and holding out for somewhere excellent.", 1),
  )

  viewer = left_alone_for(seconds)
  tab = viewer.tab
  click_one_that_says(words, viewer, twin_sea(more_ticks: seconds * 60))
  for (width, height) in sizes[..] + other_sizes {
    tab.resize(width, height)
    (card, button) = (tab.bounding_box(css(".story")), tab.bounding_box("Stick here"))
    expect is_inside(card, width, height) and not tab.overflows_horizontally(css(".story"))
    expect card.x < button.x and button.x + button.width < card.x + card.width
    expect card.y < button.y and button.y + button.height < card.y + card.height
    for other in tab.bounding_boxes(css(".heading, .story p, .story header, .story .gauge")) {
      expect are_apart(button, other)
    }

    // This window is too low for a walker's card to clear the tally, which it didn't before it had
    // a button either. It's no taller than it was.
    if (width, height) == (640, 240) {
      expect card.height < 198.0
      continue
    }

    expect_readable(".story", tab, width, height)
    expect are_apart(card, tab.bounding_box(css(".heading")))
  }
}

// A late settler has the most to say. The styles change just below a height of 320.
test "a barnacle's card fits every window" {
  set_time_limit(4m)
  (viewer, twin) = (open_sea(is_drawn: false), twin_sea())
  tab = viewer.tab
  late = twin.population.colonies[0].barnacles.last() else panic("the stone is bare")
  viewer.click(twin.raft.stones[0].to_sea(point_of(late.spot)))
  expect tab.has_text(css(".story p"), "It left it late, and took what it could get. It has ")
  for (width, height) in sizes[..] + [(568, 319)] {
    tab.resize(width, height)
    for panel in [".story", ".heading", ".tally"] { expect_readable(panel, tab, width, height) }
  }
}

// Nothing in the open log overflows sideways, and this stone can be scrolled to and seen large.
pub fn expect_log_fits(id: Size, tab: BrowserTab, width: Int, height: Int) {
  expect is_inside(tab.bounding_box(css(".log")), width, height)
  expect is_inside(tab.bounding_box("Back to the sea"), width, height)
  expect not tab.overflows_horizontally(css(".log, .log > header, .drawer, .drawer li, .label"))

  tab.click(css("#picture-{id}"))
  for part in [".large", ".large .plate", ".large .label", ".large button"] {
    expect is_inside(tab.bounding_box(css(part)), width, height)
  }

  picture = tab.bounding_box(css(".large .plate"))
  expect (picture.width - picture.height).abs() < 1.0
  expect picture.width > tab.bounding_box(css("#picture-{id}")).width * 1.5
  expect not tab.overflows_horizontally(css(".large, .large .label"))
  tab.click("Back to the log")
}

test "the log, its buttons and a large picture fit every window" {
  set_time_limit(8m)
  tab = test_tabs.open_tab("/")
  for _ in 0..2 { tab.click("New stone") }
  tab.click("Stones")
  for (width, height) in sizes[..] + other_sizes {
    tab.resize(width, height)
    expect_log_fits(5, tab, width, height)
  }
}
