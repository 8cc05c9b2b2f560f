// What a visitor with no signal sees on a small phone.
import test_tabs { BrowserTab, css }
import server/scenarios { wait }
import ./main { play }
import ./no_signal { has_kept, reach }
import ./sample { open_sample }
import ./walk { set_off }

with scenarios, test_tabs

fn is_covered(tab: BrowserTab, target: Str) -> Bool {
  notices = tab.bounding_boxes(css("#notices, [role=alert]"))
  tab.bounding_boxes(target).any(box => notices.any(it => it.overlaps(box)))
}

test "the page's own notice doesn't cover her buttons" {
  set_time_limit(2m)
  (width, height) = each((360, 640), (375, 667))
  play(() => {
    _ = open_sample()
    tab = set_off("Mole Books", "Starlight Cinema", is_step_free: true)
    tab.resize(width, height)
    tab.set_network(:offline)
    reach(tab, "Clock Hall")
    wait(2m)
    expect has_kept(tab, "Fountain · Exits 2–4")
    expect not is_covered(tab, "I've reached Fountain Plaza") and not is_covered(tab, "I'm lost")
  })
}
