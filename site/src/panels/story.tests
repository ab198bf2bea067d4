// Telling a larva to stick, from its card.
import test_tabs { BrowserTab, css, role, wait }
import ../sea/pumice { point_of }
import ../sea/sea { Sea, run_for }
import ../testing/hands { click_in_place, tab_to }
import ../testing/looking { spokes }
import ../testing/reading { paused_caption, read_caption, read_card, read_settled, read_tally }
import ../testing/twins { click_one_that_says, place_of, tally_of, twin_sea }
import ../testing/visits { fast_forward, left_alone_for, open_before_the_gpu, open_sea }

with test_tabs

fn fourth_stone(tab: BrowserTab) -> Text { tab.texts(css(".afloat li"))[3] }

const told_card: List<Text> = [
  "Barnacle no. 445",
  "You chose its spot. It has no mate in reach.",
  "89",
  "81",
  "41",
]

test "a fussy walker is told to stick, by a click or a double click, and is still followed" {
  set_time_limit(4m)
  tab = left_alone_for(5).tab
  tab.click("Follow a larva")
  expect read_card(tab) == ["Larva no. 445", "Nobody here to breed with.", "89", "81", "41"]
  reasons = tab.texts(css(".story dd"))

  // The pointer stays where it is, and a second click goes to whatever is there by then.
  button = tab.bounding_box("Stick here")
  tab.point_at("Stick here", button.width / 2, button.height / 2)
  for _ in 0..each(1, 2) { click_in_place(tab) }
  expect not tab.is_visible("Resume")
  tab.click(role(:button, "Pause"))
  expect read_card(tab) == told_card and tab.texts(css(".story dd")) == reasons
  expect not tab.is_visible("Stick here")
  expect read_tally(tab) == ["1,622", "83", "83", "0", "1,788"]
  tab.click("Stones")
  expect fourth_stone(tab)
    .starts_with("Stone no. 4 1 barnacle Early 1 Middling 0 Late 0 Average score 41 ")
}

test "a minute later, it has grown on the same spot, and its card still says who chose" {
  set_time_limit(16m)
  var viewer = left_alone_for(5), twin = twin_sea(more_ticks: 5 * 60)
  tab = viewer.tab
  tab.click("Follow a larva")
  tab.double_click("Stick here")
  expect read_card(tab) == told_card and read_settled(tab) == "83"
  tab.click("Stop following")
  fast_forward(60, tab)
  tab.click(role(:button, "Pause"))

  :exploring(walk) = copy twin.population.larvae[444].activity else panic("it isn't walking")
  expect twin.stick(444)
  run_for(edit twin, 60)
  expect read_tally(tab) == tally_of(twin)
  stone = twin.raft.stones[3]
  at = stone.to_sea(point_of(walk.spot))
  viewer.click(at)
  expect read_card(tab)[0] == "Barnacle no. 445" and read_card(tab)[2..] == ["89", "81", "41"]
  expect read_card(tab)[1].starts_with("You chose its spot. ")

  neighbors = twin.population.colonies[3].barnacles[1..]
  expect neighbors.size > 10
  for neighbor in neighbors {
    tab.click("Stop following")  // The card covers some of them.
    viewer.click(place_of(neighbor.id, twin))
    expect read_card(tab)[0] == "Barnacle no. {(neighbor.id + 1).with_commas()}"
    expect read_card(tab)[1].starts_with("It ")
  }

  // It's night by now, so the shell's wall is moonlit. A newborn's would end at 0.42.
  tab.click("Stop following")
  viewer.zoom_in_on(at)
  walls = spokes(0.8).map(spoke => viewer.color_at(at + spoke))
  expect walls.count(wall => 110 < wall.r < 180 and wall.b > wall.r + 20) >= 2
  expect twin.population.colonies[3].barnacles[0].radius > 80
}

test "with the keyboard alone, a walker is told to stick, and the focus stays in the card" {
  set_time_limit(8m)
  tab = open_sea(1200, 750, is_drawn: false).tab
  fast_forward(9, tab)
  wait(950ms)  // The rest of the ten seconds passed in `open_sea`.
  for control in [role(:button, "Pause"), "Stones"] {
    tab_to(control, tab)
    tab.press("enter")
  }

  expect fourth_stone(tab)
    .starts_with("Stone no. 4 6 barnacles Early 6 Middling 0 Late 0 Average score 74 ")
  tab.press("escape")
  tab_to("Follow a larva", tab)
  tab.press("enter")
  expect read_card(tab)[0] == "Larva no. 433"
    and read_card(tab)[3..] == ["71", "67"]
    and read_settled(tab) == "141"

  // A second press finds nothing to do.
  tab.press("shift+tab")
  expect tab.is_focused("Stick here")
  key = each("enter", "space")
  for _ in 0..2 {
    tab.press(key)
    expect tab.is_focused(css(".story")) and not tab.is_visible("Resume")
    expect read_card(tab)[..2]
      == ["Barnacle no. 433", "You chose its spot. It has 1 mate in reach."]
    expect read_settled(tab) == "142"
  }

  tab_to("Stones", tab)
  tab.press("enter")
  expect fourth_stone(tab)
    .starts_with("Stone no. 4 7 barnacles Early 7 Middling 0 Late 0 Average score 73 ")
}

fn expect_press_refused(tab: BrowserTab) {
  (words, counts) = (read_card(tab), read_tally(tab))
  expect tab.is_disabled("Stick here")
  tab.click("Stick here")
  tab.press_in("Stick here", "enter")
  expect read_card(tab) == words
    and read_tally(tab) == counts
    and read_caption(tab) == paused_caption
}

test "the button is gray for a drifter and for a walker with no room, and a founder has none" {
  set_time_limit(4m)
  (viewer, twin) = (left_alone_for(5), twin_sea(more_ticks: 5 * 60))
  tab = viewer.tab
  viewer.click(place_of(700, twin))
  expect read_card(tab)[..2] == ["Larva no. 701", "Fresh, and holding out for somewhere excellent."]
  expect_press_refused(tab)

  click_one_that_says("There's no room here.", viewer, twin)
  expect_press_refused(tab)

  founder = twin.population.colonies[0].barnacles[0]
  viewer.click(place_of(founder.id, twin))
  expect read_card(tab)[0] == "Barnacle no. {founder.id + 1}" and not tab.is_visible("Stick here")
  expect read_card(tab)[1].starts_with("It chose early, and was easily pleased. It has ")
}

test "the button keeps the focus as it turns gray, and leaves it to the card of a lost larva" {
  set_time_limit(8m)
  (viewer, twin) = (open_sea(is_drawn: false), twin_sea())
  tab = viewer.tab

  // This one walks for a while, gives up, and is lost.
  var later = copy twin
  run_for(edit later, 80)
  id = twin.population.larvae.keys().first_where(
    id => twin.population.can_stick(id)
      and portrait.of(id, later) is none
      and portrait.nearest(twin, place_of(id, twin), 1) == id
  ) else panic("no walker is lost")
  viewer.click(place_of(id, twin))
  expect tab.bounding_box("Stick here").height >= 24.0 and tab.is_enabled("Stick here")
  tab.focus("Stick here")
  tab.set_frame_rate(10)
  var was_gray = false
  for _ in 0..81 {
    wait(1s)
    if not tab.is_visible("Stick here") { break }
    expect tab.is_focused("Stick here")
    was_gray = was_gray or tab.is_disabled("Stick here")
  }

  expect was_gray and read_card(tab) == ["Larva no. {id + 1}", "Lost. It never found its place."]
  expect not tab.is_visible("Stick here") and tab.is_focused(css(".story"))
}

test "a larva that's told to stick before the GPU is ready is still there once it is" {
  set_time_limit(4m)
  viewer = open_before_the_gpu(1200, 750)
  tab = viewer.tab
  twin = Sea(1, 1.6)
  id = twin.population.larvae.keys().first_where(
    id => twin.population.can_stick(id) and portrait.nearest(twin, place_of(id, twin), 1) == id
  ) else panic("no walker has room")
  viewer.click(place_of(id, twin))
  tab.click("Stick here")
  tab.click(role(:button, "Pause"))
  (words, counts) = (read_card(tab), read_tally(tab))
  expect words[1].starts_with("You chose its spot. ")

  wait(2200ms)
  expect read_caption(tab) == paused_caption
    and read_card(tab) == words
    and read_tally(tab) == counts
}

test "the card says that there's no room if a neighbor has taken it since the larva looked" {
  set_time_limit(24m)
  tab = left_alone_for(168).tab
  tab.click("Follow a larva")
  expect read_tally(tab) == ["2,023", "30", "430", "3,389", "5,872"]
    and tab.is_disabled("Stick here")
  expect read_card(tab) == ["Larva no. 5,278", "There's no room here.", "77", "76", "35"]
}
