// A visitor in the sample mall is told when she has no way out. Each time was worked out by hand.
import calls { Seen }
import test_tabs { BrowserTab, css }
import server/scenarios { TestClient, becomes_true }
import ../share/kinds { Kind }
import ./guide { shut, wait_until }
import ./main { play }
import ./sample { open_sample }
import ./storefronts
import ./walk { set_off }

with scenarios, test_tabs

fn warnings(tab: BrowserTab) -> List<Text> { tab.texts(css(".shut-in")) }

fn remove_all(staff: TestClient, kinds: [Kind]) {
  for storefront in staff.send(Server.storefronts.list()) {
    if kinds.has(storefront.details.kind) {
      staff.send(Server.storefronts.remove(Seen.of(storefront)))
    }
  }
}

const no_way_out =
  "You have no way out from here. There's no step-free route to any exit or station. "
    + "Please ask the mall's staff for help."

test "with no route and no way out, she's told to ask for help, even if there's a route later" {
  play(() => {
    staff = open_sample()
    wait_until("21:02")
    tab = set_off("Thread & Needle", "Central Station", is_step_free: true)
    expect tab.is_visible("No step-free route right now")
    expect tab.has_text(css(".reason"), "There'll be a route for you at 07:00.")
    expect warnings(tab) == [no_way_out]

    shut(staff, "East Gallery")
    expect becomes_true(3s, () => not tab.has_text(css(".reason"), "07:00"))
    expect warnings(tab) == [no_way_out]
  })
}

test "a station is a way out, though it isn't offered as an exit" {
  play(() => {
    remove_all(open_sample(), [:exit])
    tab = set_off("Crumb Bakery", "Ramen Tanuki", is_step_free: true)
    expect tab.is_visible("No step-free route right now")
    expect warnings(tab).is_empty() and tab.count(css("a.primary")) == 0
  })
}

test "a map with no exit and no station gives no warnings" {
  play(() => {
    remove_all(open_sample(), [:exit, :station])
    wait_until("21:02")
    tab = set_off("Thread & Needle", "Information Desk", is_step_free: true)
    expect tab.is_visible("No step-free route right now") and warnings(tab).is_empty()
  })
}
