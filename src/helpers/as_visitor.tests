// What a visitor does on her page. her_screen.tests reads what she then sees.
import test_tabs { BrowserTab, css, open_tab }
import server/scenarios { wait }
import ../../share/needs { Needs }
import ./sample_mall { place }
import ./times { wait_until_date }

pub const any_way = Needs { is_step_free: false, has_extra_time: false }
pub const step_free = Needs { is_step_free: true, has_extra_time: false }

pub fn pick(tab: BrowserTab, name: Str) { tab.click(css("[role=option] strong", text: name)) }

// ## Starting a walk

pub fn set_off(seen: Str, destination: Str, is_step_free: Bool = false) -> BrowserTab {
  tab = open_tab("/")
  pick(tab, seen)
  if is_step_free { tab.click("Step-free") }
  pick(tab, destination)
  tab
}

pub fn cinema_walk(is_step_free: Bool = true) -> BrowserTab {
  set_off("Mole Books", "Starlight Cinema", is_step_free: is_step_free)
}

// Opens her page at that time, and closes it afterwards so that it isn't kept up to date for days.
pub fn ask_at(date_and_time: Str, seen: Str, destination: Str, look: fn(BrowserTab)) {
  wait_until_date(date_and_time)
  address = "/to/{place(destination).id}?here={place(seen).junction_id}&step_free=true"
  tab = open_tab(address, browser: "visitor's")
  look(tab)
  tab.close()
}

pub fn gallery_walk_at(date_and_time: Str, look: fn(BrowserTab)) {
  ask_at(date_and_time, "Information Desk", "Thread & Needle", look)
}

// ## Going on
// Each of these waits for the three seconds in which her last route takes over, if it has to.

pub fn tap(tab: BrowserTab, label: Str) {
  tab.click(label)
  wait(3s)
}

pub fn tap_on(tab: BrowserTab) { tap(tab, css("a.primary")) }

pub fn reach(tab: BrowserTab, junction: Str, minutes: Int = 2) {
  wait(1m * minutes)
  tap(tab, "I've reached {junction}")
}

pub fn lost_by(tab: BrowserTab, name: Str) {
  tab.click("I'm lost")
  pick(tab, name)
  wait(3s)
}
