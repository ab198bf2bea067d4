// Where the panels are, in windows of many sizes.
import test_tabs { BoundingBox, BrowserTab, css, open_blank_tab }

with test_tabs

// The card of a larva that's walking is the tallest.
fn following_a_walker(width: Int, height: Int) -> BrowserTab {
  tab = open_blank_tab()
  tab.resize(width, height)
  tab.visit("/")
  tab.click("Follow a larva")
  expect tab.count(css(".story dl")) == 1
  tab
}

fn are_apart(a: BoundingBox, b: BoundingBox) -> Bool {
  a.x + a.width <= b.x or b.x + b.width <= a.x or a.y + a.height <= b.y or b.y + b.height <= a.y
}

test "on a narrow phone, the zoom buttons don't cover the tally" {
  set_time_limit(2m)
  tab = following_a_walker(320, 568)
  expect are_apart(tab.bounding_box("Zoom out"), tab.bounding_box(css(".tally")))
}

test "on a phone that's on its side, the card doesn't cover the larva that it's about" {
  set_time_limit(2m)
  expect following_a_walker(667, 375).bounding_box(css(".story")).x > 667.0 / 2.0
}
