// A visitor in the sample mall loses her signal. Each figure was worked out by hand from
// sample.stet.
import sim { always }
import test_tabs { BrowserTab, css }
import server/scenarios { becomes_true, wait }
import ./helpers/as_staff { edit_passage, edit_storefront, shut }
import ./helpers/as_visitor { cinema_walk, lost_by, pick, reach, set_off, tap }
import ./helpers/her_screen {
  cant_get_out, has_kept, headlines, is_told_to_wait, last_directions, leave_before, needs_signal,
  progress, signs,
}
import ./helpers/sample_mall { open_sample, place }
import ./helpers/times { wait_until_time }
import ./main { play }
import ./passages { PassageDetails }
import ./storefronts { StorefrontDetails }

with scenarios, test_tabs

fn at_fountain() -> BrowserTab {
  tab = cinema_walk()
  tab.set_network(:offline)
  for junction in ["Clock Hall", "Fountain Plaza"] { reach(tab, junction) }
  tab
}

test "she goes on sign by sign until she has arrived, even if the line dies with no warning" {
  play(() => {
    _ = open_sample()
    tab = cinema_walk()
    if each(false, true) {
      tab.set_network(:lost_request(100_000), only: "/_calls/")
    } else {
      tab.set_network(:offline)
    }

    expect signs(tab) == ["Clock Hall & Trains"] and progress(tab) == ["5 signs to go · 10 min"]
    onward = [
      ("Clock Hall", "Fountain · Exits 2–4", "4 signs to go · 8 min"),
      ("Fountain Plaza", "Atrium & Lifts", "3 signs to go · 6 min"),
      ("Atrium", "Lifts · Exit 3", "2 signs to go · 4 min"),
      ("Lift Lobby", "Lift to B2 Cinema", "1 sign to go · 2 min"),
    ]
    for (junction, sign, to_go) in onward {
      reach(tab, junction)
      expect has_kept(tab, sign) and progress(tab) == [to_go]
    }

    reach(tab, "Cinema Foyer")
    expect tab.is_visible("You've arrived")
      and tab.is_visible(last_directions)
      and signs(tab).is_empty()
  })
}

test "on the way back each sign is the one at her end, and the minutes have her extra time" {
  play(() => {
    _ = open_sample()
    tab = set_off("Starlight Cinema", "Mole Books", is_step_free: true)
    tab.click("Extra time")
    tab.set_network(:offline)
    way = [
      ("Lift to B1", "5 signs to go · 15 min", "Lift Lobby"),
      ("Atrium", "4 signs to go · 12 min", "Atrium"),
      ("Fountain Plaza", "3 signs to go · 9 min", "Fountain Plaza"),
      ("Clock Hall & Trains", "2 signs to go · 6 min", "Clock Hall"),
      ("West Arcade", "1 sign to go · 3 min", "West Arcade"),
    ]
    for (sign, to_go, junction) in way {
      expect signs(tab) == [sign] and progress(tab) == [to_go]
      reach(tab, junction, minutes: 3)
    }

    expect tab.is_visible("You've arrived")
  })
}

test "she's still told of stairs and landmarks" {
  play(() => {
    _ = open_sample()
    tab = cinema_walk(is_step_free: false)
    tab.set_network(:offline)
    reach(tab, "Clock Hall")
    expect progress(tab) == ["3 signs to go · 5 min · stairs later"]
      and not tab.is_visible("Stairs")
    reach(tab, "Fountain Plaza")
    expect has_kept(tab, "Garden Steps to B2") and tab.is_visible("Stairs")
    expect tab.texts(css(".next .place strong")) == ["Fern Tea Room"]
  })
}

test "when her signal returns the notice goes, and she's told of no change" {
  play(() => {
    _ = open_sample()
    tab = at_fountain()
    always(
      () => signs(tab) == ["Atrium & Lifts"] and tab.count(css(".changed")) == 0,
      () => {
        tab.set_network(:ok)
        expect becomes_true(10s, () => not tab.is_visible(last_directions))
        wait(5s)
      },
    )
  })
}

test "if her sign has changed when her signal returns, she can say that she'd followed the old one" {
  play(() => {
    staff = open_sample()
    tab = at_fountain()
    edit_passage(staff, "Garden Steps to B2", it => PassageDetails { ..it, has_stairs: false })
    tab.set_network(:ok)
    expect becomes_true(10s, () => signs(tab) == ["Garden Steps to B2"])
    expect progress(tab) == ["2 signs to go · 3 min"] and not tab.is_visible(last_directions)
    expect tab.is_visible("Your directions have changed.")
    expect tab.has_text(css(".changed"), "Had you already followed “Atrium & Lifts”?")

    wait(1s)
    tab.click("Yes, and I've reached Atrium")
    expect signs(tab) == ["Lifts · Exit 3"]
  })
}

test "Back and “I'm lost” work on her route, and off it she waits for a signal" {
  play(() => {
    _ = open_sample()
    tab = at_fountain()
    tab.back()
    wait(3s)
    expect has_kept(tab, "Fountain · Exits 2–4")
    tab.click("I'm lost")
    tap(tab, "I've found my sign after all")
    expect has_kept(tab, "Fountain · Exits 2–4")
    lost_by(tab, "Toy Burrow")
    expect has_kept(tab, "Lifts · Exit 3")
    lost_by(tab, "Crumb Bakery")
    expect is_told_to_wait(tab)
    lost_by(tab, "Mole Books")
    expect has_kept(tab, "Clock Hall & Trains")

    lost_by(tab, "Crumb Bakery")
    wait(1m)
    expect is_told_to_wait(tab)
    tab.set_network(:ok)
    expect becomes_true(10s, () => signs(tab) == ["Fountain Plaza"])
    expect progress(tab) == ["4 signs to go · 8 min"] and not tab.is_visible(needs_signal)
  })
}

test "her route outlasts a long sleep of her phone, for Back too" {
  play(() => {
    _ = open_sample()
    tab = at_fountain()
    tab.hide()
    wait(6m)
    tab.show()
    expect has_kept(tab, "Atrium & Lifts")
    tab.back()
    wait(3s)
    expect has_kept(tab, "Fountain · Exits 2–4")
  })
}

test "if an answer takes ten seconds, she has her sign within three" {
  play(() => {
    _ = open_sample()
    tab = cinema_walk()
    wait(2m)
    tapped_at = Clock.now()
    tab.set_network(:late_reply(10s), only: "directions")
    tab.click("I've reached Clock Hall")
    while Clock.now() < tapped_at + 9s {
      // The page asks again meanwhile, and each of those answers has to be as slow.
      tab.set_network(:late_reply(10s), only: "directions", optional: true)
      wait(100ms)
      expect Clock.now() < tapped_at + 3s or has_kept(tab, "Fountain · Exits 2–4")
    }

    expect becomes_true(2s, () => not tab.is_visible(last_directions))
    expect signs(tab) == ["Fountain · Exits 2–4"] and tab.count(css(".changed")) == 0
  })
}

test "with a good signal she never sees the notice" {
  set_time_limit(2m)
  play(() => {
    _ = open_sample()
    tab = cinema_walk()
    always(
      () => not tab.is_visible(last_directions) and not tab.is_visible(needs_signal),
      () => {
        for junction in ["Clock Hall", "Fountain Plaza", "Atrium", "Lift Lobby", "Cinema Foyer"] {
          reach(tab, junction)
        }
      },
    )
    expect tab.is_visible("You've arrived")
  })
}

// ## What her last route mustn't do

test "her last route serves only the needs that it was planned for" {
  play(() => {
    need = each("Step-free", "Extra time")
    _ = open_sample()
    tab = cinema_walk(is_step_free: false)
    tab.set_network(:offline)
    for junction in ["Clock Hall", "Fountain Plaza"] { reach(tab, junction) }
    tab.click(need)
    always(() => signs(tab).is_empty(), () => wait(10s))
    expect is_told_to_wait(tab)
    tap(tab, need)
    expect has_kept(tab, "Garden Steps to B2")
  })
}

test "she goes on by the last route that she was sent, and by none after “no route”" {
  play(() => {
    staff = open_sample()
    tab = set_off("Petal & Stem", "Starlight Cinema", is_step_free: true)
    shut(staff, "Lift to B2 Cinema")
    expect becomes_true(3s, () => signs(tab) == ["Food Market"])
    tab.set_network(:offline)
    reach(tab, "Market Corner")
    expect has_kept(tab, "Ramp to Exit 4")
    lost_by(tab, "Toy Burrow")
    expect is_told_to_wait(tab)

    shut(staff, "Ramp to Exit 4")
    tab.set_network(:ok)
    expect becomes_true(10s, () => tab.is_visible("No step-free route right now"))
    tab.set_network(:offline)
    lost_by(tab, "Crumb Bakery")
    expect is_told_to_wait(tab)
  })
}

test "she isn't told that she has arrived where her destination used to be" {
  play(() => {
    staff = open_sample()
    tab = set_off("Petal & Stem", "Toy Burrow")
    tab.click("I'm lost")
    junction_id = place("Mole Books").junction_id
    edit_storefront(staff, "Toy Burrow", it => StorefrontDetails { ..it, junction_id })
    wait(3s)
    tab.set_network(:offline)
    pick(tab, "Green Cross Pharmacy")
    wait(3s)
    expect is_told_to_wait(tab)
  })
}

test "a new walk needs a signal, even to the same place" {
  play(() => {
    _ = open_sample()
    tab = set_off("Mole Books", "Starlight Cinema")
    tab.click("Central Underground")
    pick(tab, "Minute Hand Coffee")
    tab.set_network(:lost_request(100_000), only: "directions")
    pick(tab, "Starlight Cinema")
    wait(3s)
    expect is_told_to_wait(tab)
  })
}

// ## Getting out afterwards

test "the warning comes with every sign, and with “You've arrived”" {
  play(() => {
    _ = open_sample()
    wait_until_time("23:00")
    tab = set_off("Central Station", "Ramen Tanuki", is_step_free: true)
    tab.set_network(:offline)
    for (junction, minutes) in [("Clock Hall", 3), ("West Arcade", 2), ("Lantern Alley", 2)] {
      reach(tab, junction, minutes: minutes)
      expect headlines(tab) == [leave_before("23:28", name: "Ramen Tanuki")]
    }

    expect tab.is_visible("You've arrived") and tab.is_visible(last_directions)
  })
}

// She has to leave the gallery before 20:57, and it's 3 minutes from Clock Hall.
test "if she falls behind, she's warned as she would be with a signal" {
  set_time_limit(3m)
  play(() => {
    _ = open_sample()

    // From the first, that's further than the server looks.
    wait_until_time(each("18:50", "19:50"))
    tab = set_off("Central Station", "Thread & Needle", is_step_free: true)
    tab.set_network(:offline)
    reach(tab, "Clock Hall", minutes: 3)
    in_time = leave_before("20:57")
    cases: List<(Str, List<Text>)> = [
      ("19:53:55", []),
      ("19:54:01", [in_time]),
      ("20:53:55", [in_time]),
      ("20:54:01", [cant_get_out]),
    ]
    for (of_day, expected) in cases {
      wait_until_time(of_day)
      expect has_kept(tab, "East Gallery") and headlines(tab) == expected
    }

    tap(tab, "I've reached East Gallery")
    expect tab.is_visible("You've arrived") and headlines(tab) == [in_time]
    wait_until_time("20:57:01")
    expect headlines(tab) == [cant_get_out]
  })
}

test "if she's early for a place that has no way out, she isn't given a time to leave" {
  play(() => {
    _ = open_sample()
    wait_until_time("20:54")
    tab = set_off("Information Desk", "Thread & Needle", is_step_free: true)
    tab.set_network(:offline)
    reach(tab, "East Gallery")
    expect tab.is_visible("You've arrived") and headlines(tab) == [cant_get_out]
  })
}

test "once she has arrived her route is kept, unless it lacks a warning that she has had since" {
  play(() => {
    is_warned = each(false, true)
    staff = open_sample()
    tab = set_off("Information Desk", "Thread & Needle", is_step_free: true)
    reach(tab, "East Gallery", minutes: 3)
    if is_warned { shut(staff, "East Gallery") }
    wait(3s)
    tab.set_network(:offline)
    tab.click("I'm lost")
    tap(tab, "I've found my sign after all")
    expect tab.is_visible(if is_warned { needs_signal } else { "You've arrived" })
  })
}
