// Reads a visitor's screen, and has the words that scenes expect on it.
import test_tabs { BrowserTab, css }

// All the signs on the screen, of which there should never be more than one.
pub fn signs(tab: BrowserTab) -> List<Text> { tab.texts(css(".sign span")) }

pub fn progress(tab: BrowserTab) -> List<Text> { tab.texts(css(".progress p")) }

pub fn deadlines(tab: BrowserTab) -> List<Text> { tab.texts(css(".deadline")) }

pub fn set_off_before(of_day: Str) -> Text {
  "Set off before {of_day}. A passage on this route closes soon."
}

pub fn has_route_next(tab: BrowserTab, when: Str) -> Bool {
  tab.has_text(css(".reason"), "There'll be a route for you {when}.")
}

// ## Getting out

pub fn warnings(tab: BrowserTab) -> List<Text> { tab.texts(css(".shut-in")) }

pub fn headlines(tab: BrowserTab) -> List<Text> { tab.texts(css(".shut-in strong")) }

pub fn leave_before(of_day: Str, name: Str = "Thread & Needle") -> Text {
  "Leave {name} before {of_day}, or you'll be shut in."
}

pub const cant_get_out = "You won't be able to get out from Thread & Needle."

pub const no_way_out =
  "You have no way out from here. There's no step-free route to any exit or station. "
    + "Please ask the mall's staff for help."

// ## With no signal

pub const last_directions = "No signal. These are your last directions."
pub const needs_signal = "You need a signal for new directions."

// Whether this sign is up, and is marked as coming from her last route.
pub fn has_kept(tab: BrowserTab, sign: Str) -> Bool {
  signs(tab) == [sign] and tab.is_visible(last_directions) and tab.count(css(".changed")) == 0
}

pub fn is_told_to_wait(tab: BrowserTab) -> Bool {
  signs(tab).is_empty() and tab.is_visible(needs_signal) and not tab.is_visible(last_directions)
}
