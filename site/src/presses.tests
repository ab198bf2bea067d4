// What one tap does, what a pinch does, and what a double does.
import test_tabs { BrowserTab, css, in_row, role, wait }
import ./sea/dice { Dice }
import ./sea/portrait
import ./sea/sea { Sea }
import ./testing/hands { Hand, click_in_place, is_on_backdrop, middle_of, pinch, tab_to }
import ./testing/reading {
  is_holding, is_paused, is_zoomed_in, paused_caption, read_caption, read_released, read_settled,
  read_states, read_tally, read_title,
}
import ./testing/twins { tally_of, twin_sea }
import ./testing/visits { fast_forward, left_alone_for, open_sea, open_touch_screen }

with test_tabs

// ## One tap

fn with_a_stone_dragged(width: Int, height: Int, from: (F64, F64), to: (F64, F64)) -> BrowserTab {
  tab = open_touch_screen(width, height)
  fast_forward(5, tab)
  Hand.finger.down(from, tab)
  Hand.finger.move(to, tab)
  wait(2s)
  Hand.finger.up(tab)
  tab
}

test "a tap where “Stick here” is about to appear only follows the larva" {
  set_time_limit(4m)
  tab = with_a_stone_dragged(390, 844, (270, 175), (325, 80))
  tab.tap("Pause")
  Hand.finger.press((325, 80), tab)
  expect read_title(tab) == "Larva no. 160" and tab.texts(css(".story b")) == ["79", "71", "52"]
  expect is_paused(tab) and read_settled(tab) == "96"

  wait(1s)
  Hand.finger.press((325, 80), tab)
  expect read_title(tab) == "Barnacle no. 160" and read_settled(tab) == "97" and not is_paused(tab)
}

test "a tap where “Stop following” is about to appear opens a card that stays open" {
  set_time_limit(4m)
  tab = with_a_stone_dragged(390, 844, (270, 175), (350, 32))
  tab.tap("Pause")
  Hand.finger.press((350, 32), tab)
  wait(1s)
  expect read_title(tab) == "Larva no. 225"
}

test "in a running sea too, a tap in the card's corner settles nobody" {
  set_time_limit(4m)
  (width, height, from, to, name, count) = each(
    (844, 390, (575.0, 90.0), (780.0, 80.0), "Larva no. 137", "105"),
    (1200, 750, (830.0, 180.0), (1115.0, 100.0), "Larva no. 138", "113"),
  )

  tab = with_a_stone_dragged(width, height, from, to)
  Hand.finger.press(to, tab)
  expect read_title(tab) == name and read_settled(tab) == count
}

test "wherever the card is about to appear, a tap does just what a click does" {
  set_time_limit(8m)
  tab = with_a_stone_dragged(390, 844, (270, 175), (335, 60))
  tab.tap("Pause")
  tab.set_frame_rate(10)
  var whim = Dice(1), cards = 0
  for _ in 0..30 {
    at = (F64(whim.whole(270, 385)), F64(whim.whole(10, 110)))
    screens = Hand.all.map(hand => {
      wait(600ms)
      hand.press(at, tab)
      if read_title(tab) is not none { cards += 1 }
      expect is_paused(tab) and tab.count(css(".story:focus-within")) == 0
      seen = tab.screen()
      tab.press("escape")
      seen
    })

    expect screens[0] == screens[1]
  }

  expect cards > 30
}

test "however long a tap or a click takes, it follows whoever was under it when it began" {
  set_time_limit(32m)
  viewer = open_sea(1200, 750, is_drawn: false)
  tab = viewer.tab
  var twin = twin_sea(), whim = Dice(1), swam_off = 0
  for turn in 0..24 {
    // These are in open water, since a press on a stone would hold it back.
    places = twin.population.larvae
      .map((_, larva) => twin.pose(larva).0)
      .filter(at => at.x.abs() < 60 and at.y.abs() < 30 and twin.raft.stone_at(at) is none)
    pixel =
      ((places[whim.whole(0, places.size - 1)] - viewer.window.top_left) * 7.5).map(n => n.floor())
    at = viewer.window.top_left + pixel / 7.5
    id = portrait.nearest(twin, at, 1)

    hand = Hand.all[turn % 2]
    hand.down((F64(pixel.x), F64(pixel.y)), tab)
    wait(400ms)
    for _ in 0..24 { twin.step() }
    hand.up(tab)
    expect read_title(tab) == id.map(found => "Larva no. {(found + 1).with_commas()}")
    expect read_tally(tab) == tally_of(twin)
    if portrait.nearest(twin, at, 1) != id { swam_off += 1 }

    tab.press("escape")
    wait(800ms)
    for _ in 0..48 { twin.step() }
  }

  expect swam_off >= 8
}

test "a tap may slip by 5 pixels, but not by 12" {
  set_time_limit(4m)
  (slip, followed) = each((5.0, some("Larva no. 160")), (12.0, none))
  tab = with_a_stone_dragged(390, 844, (270, 175), (325, 80))
  tab.tap("Pause")
  Hand.finger.down((325, 80), tab)
  Hand.finger.move((325 + slip, 80), tab)
  Hand.finger.up(tab)
  expect read_title(tab) == followed and read_settled(tab) == "96"
}

test "a right click follows nobody, where a left click does" {
  set_time_limit(4m)
  tab = left_alone_for(5).tab
  tab.right_click(css("canvas"))
  expect read_title(tab) is none
  Hand.mouse.press((600, 375), tab)
  expect read_title(tab) == "Barnacle no. 10"
}

test "a touch that's interrupted lets go of its stone, and follows nobody" {
  set_time_limit(4m)
  tab = left_alone_for(5, has_touch_screen: true).tab
  Hand.finger.down((600, 375), tab)
  expect is_holding(tab)
  tab.cancel_touch()
  expect not is_holding(tab) and read_title(tab) is none
}

test "a click on empty water closes the card, which “Show all” doesn't, and leaves a pause" {
  set_time_limit(4m)
  tab = left_alone_for(5).tab
  tab.click("Follow a larva")
  wait(4s)
  expect is_zoomed_in(tab)
  tab.click("Show all")
  expect not is_zoomed_in(tab) and read_title(tab) == "Larva no. 445"
  wait(4s)
  Hand.mouse.press((60, 600), tab)
  expect read_title(tab) is none and is_paused(tab)
}

// ## Pinches

test "a pinch catches a leaver if its first finger is on it, and not if that's on water" {
  set_time_limit(16m)
  (x, y, is_on_stone) = each((700.0, 270.0, true), (600.0, 375.0, false))
  tab = left_alone_for(95, has_touch_screen: true).tab
  tab.click("Stones")
  tab.click(in_row("Stone no. 1", "Send it on"))
  wait(1s)
  tab.click(role(:button, "Pause"))
  pinch((x, y), (x + 20, y), (x + 80, y), tab)
  expect is_zoomed_in(tab) and (read_caption(tab) == paused_caption) == is_on_stone
  tab.click("Stones")
  expect read_states(tab)[0] == if is_on_stone { "Full" } else { "Sailing on" }
}

test "a press straight after a tap can still begin a pinch" {
  set_time_limit(4m)
  tab = left_alone_for(5, has_touch_screen: true).tab
  Hand.finger.press((60, 600), tab)
  wait(150ms)
  expect not is_zoomed_in(tab)
  pinch((60, 600), (80, 600), (140, 600), tab)
  expect is_zoomed_in(tab) and read_title(tab) is none
}

// ## Doubles

test "a double tap on a larva leaves it followed, and doesn't press its card's button" {
  set_time_limit(4m)
  tab = with_a_stone_dragged(390, 844, (270, 175), (325, 80))
  tab.tap("Pause")
  Hand.finger.press_twice((325, 80), tab)
  expect read_title(tab) == "Larva no. 160" and is_paused(tab) and read_settled(tab) == "96"

  wait(1s)
  tab.tap("Stick here")
  expect read_title(tab) == "Barnacle no. 160" and read_settled(tab) == "97"
}

test "a double on “Keep it” keeps the stone, and a press a second later sends it on" {
  set_time_limit(16m)
  tab = left_alone_for(95).tab
  tab.click("Stones")
  tab.click(in_row("Stone no. 1", "Send it on"))
  for hand in Hand.all {
    wait(1s)
    tab.click(role(:button, "Pause"))
    tab.click("Stones")
    button = middle_of("Keep it", tab)
    hand.press_twice(button, tab)
    expect read_states(tab)[0] == "Full" and is_paused(tab)

    wait(1s)
    hand.press(button, tab)
    expect tab.count(css("dialog")) == 0 and not is_paused(tab)
    expect tab.has_text(css(".caption"), "Stone no. 1 is sailing on")
  }

  // Nor does a press send it on if the button changes its job while it's down.
  wait(1s)
  tab.click("Stones")
  Hand.mouse.down(middle_of("Keep it", tab), tab)
  tab.press_in("Keep it", "enter")
  Hand.mouse.up(tab)
  expect read_states(tab)[0] == "Full"
}

fn following_after_95_seconds() -> BrowserTab {
  tab = left_alone_for(95).tab
  tab.click("Follow a larva")
  expect read_title(tab) == "Larva no. 3,768"
  wait(3s)
  tab
}

test "a double click on “Send it on” sends the stone, and leaves the larva followed" {
  set_time_limit(16m)
  tab = following_after_95_seconds()
  tab.click("Stones")
  tab.double_click(in_row("Stone no. 1", "Send it on"))
  expect tab.count(css("dialog")) == 0 and not is_paused(tab)
  expect read_caption(tab).starts_with("Stone no. 1 is sailing on with 162 barnacles.")
  expect read_title(tab) == "Larva no. 3,768"
}

test "a double click on About's “Back to the sea” leaves the same larva followed" {
  set_time_limit(16m)
  tab = following_after_95_seconds()
  tab.click("Follow a larva")
  wait(3s)
  tab.click("About")
  tab.double_click("Back to the sea")
  expect tab.count(css("dialog")) == 0 and read_title(tab) == "Larva no. 3,296"
}

// Each of these goes away or is covered once it's pressed. It comes after the buttons that lead to
// it. "larva" is one in the sea itself.
const fleeting: List<List<Text>> = [
  ["larva"],
  ["Stones"],
  ["About"],
  ["Follow a larva", "Stop following"],
  ["Stick here"],
  ["Follow a larva", "About", "Back to the sea"],
  ["Follow a larva", "Stones", "Back to the sea"],
  ["Stones", "See Stone no. 1 large"],
  ["Stones", "See Stone no. 1 large", "Back to the log"],
]

// Before the first tick, the walker that "Follow a larva" gives has no room.
fn walker_with_room(width: F64, height: F64) -> (F64, F64) {
  twin = Sea(1, F32(width) / F32(height))
  (_, at) = twin.population.larvae
      .map((id, larva) => (id, twin.pose(larva).0))
      .first_where(
        ((id, place)) => twin.population.can_stick(id) and portrait.nearest(twin, place, 1) == id
      )
    else panic("no walker has room")
  share = at / twin.current.extent / 2 + 0.5
  (F64(share.x) * width, F64(share.y) * height)
}

// Follows a path by keyboard from a fresh visit, and returns where to press at the end of it.
fn lead_to(path: [Text], tab: BrowserTab) -> (F64, F64) {
  tab.reload()
  tab.press_in(role(:button, "Pause"), "enter")
  wait(200ms)
  for button in path[..path.size - 1] { tab.press_in(role(:button, button), "enter") }
  window = tab.bounding_box(css("html"))
  if path.has("Stick here") {
    Hand.mouse.press(walker_with_room(window.width, window.height), tab)
    wait(600ms)
  }

  match path[path.size - 1] {
    "larva" => walker_with_room(window.width, window.height)
    button => {
      tab.focus(role(:button, button))  // This scrolls it into view.
      middle_of(role(:button, button), tab)
    }
  }
}

// "Stick here" resumes the sea, whose counts would then change with time alone.
fn Hand.press_and_stay_paused(self, at: (F64, F64), tab: BrowserTab) {
  @press(at, tab)
  if not is_paused(tab) { tab.press_in(role(:button, "Pause"), "enter") }
}

fn all_that_shows(tab: BrowserTab) -> (List<Text>, List<Text>, Bool) {
  (tab.texts(css(".heading, .story, .tally, dialog")), tab.texts(css(":focus")), is_paused(tab))
}

test "two or three quick presses on anything that goes away do just what one does" {
  set_time_limit(16m)
  (hand, width, height) = each((Hand.mouse, 1200, 750), (Hand.finger, 390, 844))
  tab = open_touch_screen(width, height)
  tab.set_frame_rate(20)
  var whim = Dice(1)
  for path in fleeting {
    at = lead_to(path, tab)
    unpressed = all_that_shows(tab)
    hand.press_and_stay_paused(at, tab)
    pressed_once = all_that_shows(tab)
    expect (path, pressed_once) != (path, unpressed)

    // A hand is never quite steady.
    hand.press_and_stay_paused(lead_to(path, tab), tab)
    for _ in 0..2 {
      wait(1ms * whim.whole(30, 450))
      (x, y) = (at.0 + F64(whim.whole(-8, 8)), at.1 + F64(whim.whole(-8, 8)))
      if is_on_backdrop(x, y, tab) { break }
      hand.press((x, y), tab)
      expect (path, all_that_shows(tab)) == (path, pressed_once)
    }
  }
}

test "a double click doesn't close the dialog that it opens, or go through a backdrop" {
  set_time_limit(4m)
  tab = open_touch_screen(1440, 900)
  for (button, is_covered) in [("About", false), ("Pause", true), ("Zoom in", true)] {
    tab.reload()
    Hand.mouse.move(middle_of(role(:button, button), tab), tab)
    if is_covered { tab.press_in(role(:button, "About"), "enter") }
    for press in 1..=3 {
      click_in_place(tab)
      expect (button, press, tab.count(css("dialog"))) == (button, press, Int(not is_covered))
      wait(300ms)
    }

    expect not is_paused(tab)
    if is_covered { expect tab.is_disabled(role(:button, "Zoom out")) }
  }
}

test "the buttons that stay put count every press, however quick" {
  set_time_limit(4m)
  (tab, hand) = (open_touch_screen(1200, 750), each(Hand.all))
  for was_paused in [false, true] {
    hand.press_twice(middle_of(css(`[aria-label="Pause"], [aria-label="Resume"]`), tab), tab)
    expect is_paused(tab) == was_paused
    if not was_paused { hand.press(middle_of(role(:button, "Pause"), tab), tab) }
  }

  // Three presses go all the way in, and three all the way out.
  for zoom in [role(:button, "Zoom in"), role(:button, "Zoom out")] {
    for _ in 0..3 { hand.press(middle_of(zoom, tab), tab) }
    expect tab.is_disabled(zoom)
  }

  hand.press(middle_of("Follow a larva", tab), tab)
  first = read_title(tab)
  hand.press(middle_of("Follow a larva", tab), tab)
  expect read_title(tab) != first

  for button in ["More larvae", "New stone"] { hand.press_twice(middle_of(button, tab), tab) }
  expect read_released(tab) == "2,628" and tab.is_disabled("New stone")
}

test "a press makes a double for half a second, and within 30 pixels" {
  set_time_limit(4m)
  tab = open_touch_screen(1200, 750)
  for (delay, slip, counts) in [(490ms, 29.0, false), (510ms, 29.0, true), (50ms, 31.0, true)] {
    at = lead_to(["Stones"], tab)
    Hand.mouse.press((at.0, at.1 - 10 - slip), tab)
    wait(delay)
    Hand.mouse.press((at.0, at.1 - 10), tab)
    expect tab.count(css("dialog")) == Int(counts)
  }
}

test "a press straight after a tap can still drag a stone, but not by a slip of the hand" {
  set_time_limit(4m)
  (tab, hand) = (open_touch_screen(1200, 750), each(Hand.all))
  hand.press((600, 375), tab)
  hand.down((600, 375), tab)
  hand.move((625, 375), tab)
  expect not is_holding(tab)
  hand.move((640, 375), tab)
  expect is_holding(tab)

  // That was a drag, so the next press takes hold at once.
  hand.up(tab)
  hand.down((640, 375), tab)
  expect is_holding(tab)
}

test "keys never make a double" {
  set_time_limit(4m)
  tab = left_alone_for(5).tab
  tab.press_in("Stones", "enter")
  expect tab.count(css(".log")) == 1
  tab_to("Back to the sea", tab)
  for open_logs in [0, 1] {
    tab.press("enter")
    expect tab.count(css(".log")) == open_logs
  }
}

test "a second half still only drags, while another finger is on a button" {
  set_time_limit(4m)
  (tab, is_dragged) = (open_touch_screen(1200, 750), each(false, true))
  tab.tap("Pause")
  Hand.finger.press((600, 375), tab)
  tab.press("escape")
  Hand.finger.down((600, 375), tab)
  tab.finger_down("Follow a larva", 20.0, 10.0, finger: 2)
  if is_dragged { Hand.finger.move((640, 375), tab) }
  expect is_holding(tab) == is_dragged
  Hand.finger.up(tab)
  expect read_title(tab) is none
}
