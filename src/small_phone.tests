// What a visitor with no signal sees on a small phone.
import test_tabs { BrowserTab, css }
import server/scenarios { becomes_true, wait }
import ./helpers/as_visitor { cinema_walk, reach, set_off }
import ./helpers/her_screen { has_kept, warnings }
import ./helpers/sample_mall { open_sample }
import ./helpers/times { wait_until_time }
import ./main { play }

with scenarios, test_tabs

fn is_covered(tab: BrowserTab, target: Str) -> Bool {
  notices = tab.bounding_boxes(css("#notices, [role=alert]"))
  tab.bounding_boxes(target).any(box => notices.any(it => it.overlaps(box)))
}

test "the page's own notice doesn't cover her buttons" {
  set_time_limit(2m)
  (width, height) = each((360, 640), (375, 667))
  play(() => {
    _ = open_sample()
    tab = cinema_walk()
    tab.resize(width, height)
    tab.set_network(:offline)
    reach(tab, "Clock Hall")
    wait(2m)
    expect has_kept(tab, "Fountain · Exits 2–4")
    expect not is_covered(tab, "I've reached Fountain Plaza") and not is_covered(tab, "I'm lost")
  })
}

test "on each of her screens she's told that she has no signal, and nothing is covered" {
  set_time_limit(2m)
  link =
    each(none, some("I've reached East Gallery"), some("I'm lost"), some("Central Underground"))
  play(() => {
    _ = open_sample()
    wait_until_time("20:30")
    tab = set_off("Information Desk", "Thread & Needle", is_step_free: true)
    tab.resize(360, 640)
    if link is some(label) { tab.click(label) }
    expect not tab.is_visible("No signal")
    tab.set_network(:offline)
    wait(45s)
    expect tab.is_visible("No signal")
      and tab.has_text(css("main"), "couldn't be brought up to date")
    if link is none {
      expect has_kept(tab, "East Gallery") and warnings(tab).size == 1
    }

    expect not is_covered(tab, css("main :is(h1, a, label, .shut-in, .deadline, [role=option])"))

    tab.set_network(:ok)
    expect becomes_true(10s, () => not tab.has_text(css("body"), "No signal"))
  })
}
