// Where the panels are, in each window that the layout is promised for.
import test_tabs { BoundingBox, BrowserTab, css, open_blank_tab, wait }
import ./sea/pumice { point_of }
import ./testing/fitting {
  are_apart, expect_log_fits, expect_readable, expect_tally_clear, is_inside, panels,
  promised_windows, readable_windows,
}
import ./testing/reading { tally_figures }
import ./testing/twins { click_one_that_says, twin_sea }
import ./testing/visits { as_a_stone_sets_off, left_alone_for, open_sea }

with test_tabs

// The card of a larva that's walking is the tallest.
fn following_a_walker(width: Int, height: Int) -> BrowserTab {
  tab = open_blank_tab()
  tab.resize(width, height)
  tab.visit("/")
  tab.click("Follow a larva")
  expect tab.count(css(".story dl")) == 1
  tab
}

fn expect_no_button_alone(tab: BrowserTab) {
  buttons = tab.bounding_boxes(css(".controls button"))
  for button in buttons {
    expect buttons.count(other => (other.y - button.y).abs() < 8.0) >= 2
  }
}

test "each panel fits the window, and is clear of the others and of the followed larva" {
  set_time_limit(4m)
  (width, height) = each(promised_windows)
  tab = following_a_walker(width, height)
  larva = BoundingBox { x: F64(width / 2 - 8), y: F64(height / 2 - 8), width: 16.0, height: 16.0 }
  parts = tab.bounding_boxes(css(panels)) + [larva]
  expect parts.size == 13
  for index, part in parts {
    expect is_inside(part, width, height)
    for other in parts[..index] { expect are_apart(part, other) }
  }

  if width > height { expect tab.bounding_box(css(".story")).x > F64(width) / 2 }
  expect tab.bounding_boxes(css(tally_figures)).all(count => is_inside(count, width, height))
  expect_no_button_alone(tab)
  tab.click("About")
  expect is_inside(tab.bounding_box(css("dialog h2")), width, height)
}

test "the warning of a leaving stone and the tally can be read in every window, with or without a card" {
  set_time_limit(16m)
  var viewer = as_a_stone_sets_off().0
  viewer.tab.click("Pause")
  for has_card in [false, true] {
    if has_card { viewer.tab.click("Follow a larva") }
    expect viewer.tab.count(css(".story dl")) == if has_card { 1 } else { 0 }
    for (width, height) in readable_windows {
      viewer.resize(width, height)
      wait(50ms)
      expect viewer.tab.has_text(css(".caption"), "Catch it to keep it.")
      expect_readable(".caption", viewer.tab, width, height)
      expect_tally_clear(viewer.tab, width, height)
      if not has_card or width > height or height > 600 {
        expect_readable(".key", viewer.tab, width, height)
      }

      if has_card and promised_windows.has((width, height)) {
        expect_readable(".story", viewer.tab, width, height)
      }
    }
  }
}

test "in a low window, the tally doesn't cover a walker's figures" {
  set_time_limit(4m)
  tab = left_alone_for(5).tab
  tab.click("Follow a larva")
  for (width, height) in [(568, 270), (640, 280), (740, 280)] {
    tab.resize(width, height)
    expect tab.texts(css(".story h2, .story dd")) == ["Larva no. 445", "+41", "+0", "+0", "−0"]
    for panel in [".story", ".heading", ".tally"] { expect_readable(panel, tab, width, height) }
  }
}

// There's no room here for both a walker's card and the tally, so the card is only kept short.
const too_low_for_a_walker = (640, 240)

// The button takes some of the words' room. These are the longest that a walker and a drifter say,
// each with a second at which one does.
test "a larva's card fits every window with its button, whatever it says" {
  set_time_limit(8m)
  (words, seconds) = each(
    ("Too few others have walked here.", 5),
    ("Good, but it hopes for better.", 6),
    ("Fresh, and holding out for somewhere excellent.", 1),
  )

  viewer = left_alone_for(seconds)
  tab = viewer.tab
  click_one_that_says(words, viewer, twin_sea(more_ticks: seconds * 60))
  for (width, height) in readable_windows {
    tab.resize(width, height)
    (card, button) = (tab.bounding_box(css(".story")), tab.bounding_box("Stick here"))
    expect is_inside(card, width, height) and not tab.overflows_horizontally(css(".story"))
    expect card.x < button.x and button.x + button.width < card.x + card.width
    expect card.y < button.y and button.y + button.height < card.y + card.height
    for other in tab.bounding_boxes(css(".heading, .story p, .story header, .story .gauge")) {
      expect are_apart(button, other)
    }

    if (width, height) == too_low_for_a_walker {
      expect card.height < 198.0
      continue
    }

    expect_readable(".story", tab, width, height)
    expect are_apart(card, tab.bounding_box(css(".heading")))
  }
}

// A late settler has the most to say. The extra window is the tallest that has the lowest styles.
test "a barnacle's card fits every window" {
  set_time_limit(4m)
  (viewer, twin) = (open_sea(is_drawn: false), twin_sea())
  tab = viewer.tab
  late = twin.population.colonies[0].barnacles.last() else panic("the stone is bare")
  viewer.click(twin.raft.stones[0].to_sea(point_of(late.spot)))
  expect tab.has_text(css(".story p"), "It left it late, and took what it could get. It has ")
  for (width, height) in promised_windows[..] + [(568, 319)] {
    tab.resize(width, height)
    for panel in [".story", ".heading", ".tally"] { expect_readable(panel, tab, width, height) }
  }
}

test "the log, its buttons and a large picture fit every window" {
  set_time_limit(8m)
  tab = test_tabs.open_tab("/")
  for _ in 0..2 { tab.click("New stone") }
  tab.click("Stones")
  for (width, height) in readable_windows {
    tab.resize(width, height)
    expect_log_fits(5, tab, width, height)
  }
}
