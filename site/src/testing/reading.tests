// Reading the page's words and figures.
import test_tabs { BrowserTab, css, role }

pub const tally_figures = ".tally dd"
pub const paused_caption = "Paused. Resume to move the stones."

// The drifting, the exploring, the settled, the lost and the released.
pub fn read_tally(tab: BrowserTab) -> List<Text> { tab.texts(css(tally_figures)) }

pub fn read_settled(tab: BrowserTab) -> Text { read_tally(tab)[2] }

pub fn read_released(tab: BrowserTab) -> Text { read_tally(tab)[4] }

pub fn read_caption(tab: BrowserTab) -> Text {
  [words] = tab.texts(css(".caption")) else panic("there isn't just one caption")
  words
}

// This works behind a dialog too.
pub fn is_paused(tab: BrowserTab) -> Bool { tab.count(css(`[aria-label="Resume"]`)) == 1 }

pub fn is_zoomed_in(tab: BrowserTab) -> Bool { tab.is_enabled(role(:button, "Zoom out")) }

pub fn is_holding(tab: BrowserTab) -> Bool { tab.count(css("canvas.holding")) == 1 }

// ## The card

// This is none if no card is open.
pub fn read_title(tab: BrowserTab) -> Text? { tab.texts(css(".story h2")).first() }

// Its title, its words and its figures.
pub fn read_card(tab: BrowserTab) -> List<Text> { tab.texts(css(".story h2, .story p, .story b")) }

// ## The log

// `list` is "afloat" or "sailed".
pub fn read_names(list: Str, tab: BrowserTab) -> List<Text> { tab.texts(css(".{list} h4")) }

// For each stone that's afloat, whether it's filling, full or sailing on.
pub fn read_states(tab: BrowserTab) -> List<Text> { tab.texts(css(".state")) }

pub fn barnacles_listed(tab: BrowserTab) -> Int {
  tab.texts(css(".log .barnacles")).sum(words => words.cut(' ').0.to_int() else panic("{words}"))
}
