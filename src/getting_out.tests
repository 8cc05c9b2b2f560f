// A visitor in the sample mall is told when she has no way out. Each time was worked out by hand.
import calls { Seen }
import test_tabs { BrowserTab, css }
import server/scenarios { TestClient, becomes_true, wait }
import ../share/hours { daily }
import ../share/kinds { Kind }
import ./helpers/as_staff { between, shut }
import ./helpers/as_visitor { pick, set_off }
import ./helpers/her_screen {
  cant_get_out, headlines, leave_before, no_way_out, set_off_before, signs, warnings,
}
import ./helpers/sample_mall { open_sample, place }
import ./helpers/times { wait_until_time }
import ./main { play }
import ./passages { PassageDetails }
import ./storefronts

with scenarios, test_tabs

fn remove_all(staff: TestClient, kinds: [Kind]) {
  for storefront in staff.send(Server.storefronts.list()) {
    if kinds.has(storefront.details.kind) {
      staff.send(Server.storefronts.remove(Seen.of(storefront)))
    }
  }
}

// The gallery closes at 21:00 and takes 3 minutes, and the only other way out has stairs.
fn set_off_for_gallery(of_day: Str) -> BrowserTab {
  wait_until_time(of_day)
  set_off("Information Desk", "Thread & Needle", is_step_free: true)
}

test "she's told when to leave her destination, and the time follows her needs" {
  play(() => {
    _ = open_sample()
    tab = set_off_for_gallery("20:30")
    expect signs(tab) == ["East Gallery"] and headlines(tab) == [leave_before("20:57")]
    expect tab.texts(css(".shut-in ~ a.primary")) == ["I've reached East Gallery"]
    tab.click("Extra time")
    expect headlines(tab) == [leave_before("20:55")]
    tab.click("Step-free")
    expect signs(tab) == ["East Gallery"] and warnings(tab).is_empty()
  })
}

test "the warning follows the clock, and she keeps her sign even if she couldn't get out" {
  play(() => {
    _ = open_sample()
    tab = set_off_for_gallery("19:53")
    expect signs(tab) == ["East Gallery"] and warnings(tab).is_empty()
    wait_until_time("19:54:03")
    expect headlines(tab) == [leave_before("20:57")]

    tab.hide()
    wait_until_time("20:53")
    tab.show()
    wait(3s)
    expect headlines(tab) == [leave_before("20:57")]
    wait_until_time("20:54:03")
    expect headlines(tab) == [cant_get_out]
    wait_until_time("20:55")
    expect signs(tab) == ["East Gallery"] and headlines(tab) == [cant_get_out]
    expect tab.is_visible(set_off_before("20:57"))
  })
}

test "she's still warned once she has arrived, and is told when it's too late" {
  play(() => {
    _ = open_sample()
    tab = set_off_for_gallery("20:30")
    wait_until_time("20:33")
    tab.click("I've reached East Gallery")
    expect tab.is_visible("You've arrived") and headlines(tab) == [leave_before("20:57")]
    expect tab.texts(css(".shut-in ~ a.primary")) == ["Go somewhere else from here"]
    wait_until_time("20:58")
    expect tab.is_visible("You've arrived") and headlines(tab) == [cant_get_out]
  })
}

test "the warning comes with every sign of the walk" {
  play(() => {
    _ = open_sample()
    wait_until_time("23:00")
    tab = set_off("Central Station", "Ramen Tanuki", is_step_free: true)
    for junction in ["Clock Hall", "West Arcade", "Lantern Alley"] {
      expect headlines(tab) == [leave_before("23:28", name: "Ramen Tanuki")]
      tab.click("I've reached {junction}")
    }
  })
}

test "a station is a way out of its own junction, though its passage closes" {
  play(() => {
    _ = open_sample()
    wait_until_time("00:10")
    tab = set_off("Information Desk", "Central Station", is_step_free: true)
    expect signs(tab) == ["Trains"] and warnings(tab).is_empty()
  })
}

test "she's warned when staff shut her other way out, and her sign stays the same" {
  play(() => {
    staff = open_sample()
    wait_until_time("22:30")
    tab = set_off("Exit 3 · Museum", "Starlight Cinema", is_step_free: true)
    expect signs(tab) == ["Lift to B2 Cinema"] and warnings(tab).is_empty()
    shut(staff, "Garden & Cinema")
    expect becomes_true(3s, () => not warnings(tab).is_empty())
    expect headlines(tab) == [leave_before("22:58", name: "Starlight Cinema")]
    expect signs(tab) == ["Lift to B2 Cinema"] and tab.count(css(".changed")) == 0
  })
}

test "a passage that will open is a way out, unless she'd be shut in before it does" {
  play(() => {
    (opens, expected) = each<(Str, List<Text>)>(("20:50", []), ("21:05", [leave_before("20:57")]))
    staff = open_sample()
    ramp = between(place("Thread & Needle").junction_id, place("Toy Burrow").junction_id)
    hours = daily(opens, "23:00")
    _ = staff.send(Server.passages.add(PassageDetails { ..ramp, minutes: 2, hours }))
    tab = set_off_for_gallery("20:30")
    expect signs(tab) == ["East Gallery"] and headlines(tab) == expected
  })
}

test "with no signal, the warning stays up with her sign, or with “You've arrived”" {
  play(() => {
    _ = open_sample()
    tab = set_off_for_gallery("20:50")
    has_arrived = each(false, true)
    if has_arrived { tab.click("I've reached East Gallery") }
    tab.set_network(:offline)
    wait_until_time("20:56:30")
    expect headlines(tab) == [if has_arrived { leave_before("20:57") } else { cant_get_out }]
  })
}

test "with no route and no way out, she's told to ask for help, even if there's a route later" {
  play(() => {
    staff = open_sample()
    wait_until_time("21:02")
    tab = set_off("Thread & Needle", "Central Station", is_step_free: true)
    expect tab.is_visible("No step-free route right now")
    expect tab.has_text(css(".reason"), "There'll be a route for you tomorrow at 07:00.")
    expect warnings(tab) == [no_way_out]

    shut(staff, "East Gallery")
    expect becomes_true(3s, () => not tab.has_text(css(".reason"), "07:00"))
    expect warnings(tab) == [no_way_out]
  })
}

test "a station is a way out, though it isn't offered as an exit" {
  play(() => {
    remove_all(open_sample(), [:exit])
    tab = set_off("Crumb Bakery", "Ramen Tanuki", is_step_free: true)
    expect tab.is_visible("No step-free route right now")
    expect warnings(tab).is_empty() and tab.count(css("a.primary")) == 0
  })
}

test "a map with no exit and no station gives no warnings" {
  play(() => {
    remove_all(open_sample(), [:exit, :station])
    tab = set_off_for_gallery(each("20:30", "20:55"))
    expect signs(tab) == ["East Gallery"] and warnings(tab).is_empty()
    tab.click("I've reached East Gallery")
    expect tab.is_visible("You've arrived") and warnings(tab).is_empty()

    wait_until_time("21:02")
    tab.click("Go somewhere else from here")
    pick(tab, "Information Desk")
    expect tab.is_visible("No step-free route right now") and warnings(tab).is_empty()
  })
}
