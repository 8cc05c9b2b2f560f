// A visitor walks through the sample mall. Each figure was worked out by hand from sample.stet.
import calls { Edit, Seen }
import test_tabs { BrowserTab, css, open_tab }
import server/scenarios { becomes_true, wait }
import ./helpers/as_staff { add_stairs, edit_passage, shut }
import ./helpers/as_visitor { cinema_walk, lost_by, pick, set_off }
import ./helpers/her_screen { progress, signs }
import ./helpers/sample_mall { open_sample, passage_signed, place }
import ./helpers/times { wait_until_time }
import ./main { play }
import ./passages { EndDetails, PassageDetails }
import ./storefronts { Front }

with scenarios, test_tabs

test "she follows one sign at a time until she arrives" {
  play(() => {
    _ = open_sample()
    tab = set_off("Minute Hand Coffee", "Starlight Cinema")
    expect signs(tab) == ["Fountain · Exits 2–4"]
    expect progress(tab) == ["3 signs to go · 5 min · stairs later"]
    expect tab.texts(css(".walk")) == ["Walk 2 min to Fountain Plaza"]
    expect tab.texts(css(".next .place strong")) == ["Exit 2 · Bus Terminal", "Petal & Stem"]
    expect not tab.is_visible("Stairs")

    tab.click("I've reached Fountain Plaza")
    expect signs(tab) == ["Garden Steps to B2"] and tab.is_visible("Stairs")
    tab.click("I've reached Sunken Garden")
    expect signs(tab) == ["Cinema"] and progress(tab) == ["1 sign to go · 2 min"]
    expect tab.texts(css(".next .place strong")) == ["Starlight Cinema", "Foyer Toilets"]
    tab.click("I've reached Cinema Foyer")
    expect tab.is_visible("You've arrived") and signs(tab).is_empty()
  })
}

test "her route is still step-free after she gets lost, reloads, or sends it to another phone" {
  play(() => {
    _ = open_sample()
    tab = cinema_walk()
    tab.click("I'm lost")
    pick(tab, "Petal & Stem")
    expect signs(tab) == ["Atrium & Lifts"] and progress(tab) == ["3 signs to go · 6 min"]
    tab.reload()
    expect signs(tab) == ["Atrium & Lifts"]

    friend = open_tab(tab.address(), browser: "friend's")
    expect signs(friend) == ["Atrium & Lifts"]
    friend.visit("/from/{place("Petal & Stem").id}")
    expect friend.is_checked("Step-free")
  })
}

test "step-free holds on Back to a sign from before she asked, until she turns it off" {
  play(() => {
    _ = open_sample()
    tab = set_off("Petal & Stem", "Starlight Cinema")
    tab.click("I've reached Sunken Garden")
    tab.click("Step-free")
    tab.back()
    expect signs(tab) == ["Atrium & Lifts"]
    tab.click("Step-free")
    expect signs(tab) == ["Garden Steps to B2"]
  })
}

test "step-free holds on a phone that can't store anything" {
  play(() => {
    _ = open_sample()
    tab = open_tab("/")
    tab.set_storage_full(true)
    pick(tab, "Mole Books")
    tab.click("Step-free")
    pick(tab, "Starlight Cinema")
    tab.click("I'm lost")
    tab.reload()
    pick(tab, "Petal & Stem")
    expect signs(tab) == ["Atrium & Lifts"]
  })
}

test "a link that she shares after Back is step-free, as her own screen is" {
  play(() => {
    _ = open_sample()
    tab = set_off("Petal & Stem", "Starlight Cinema")
    tab.click("I've reached Sunken Garden")
    tab.click("Step-free")
    tab.back()
    expect signs(open_tab(tab.address(), browser: "friend's")) == ["Atrium & Lifts"]
  })
}

test "step-free lasts into her next walk and through a reload, if her phone can't store it" {
  play(() => {
    _ = open_sample()
    tab = open_tab("/")
    tab.set_storage_full(true)
    pick(tab, "Crumb Bakery")
    tab.click("Step-free")
    pick(tab, "Petal & Stem")
    tab.click("I've reached Fountain Plaza")
    tab.click("Go somewhere else from here")
    tab.reload()
    pick(tab, "Starlight Cinema")
    expect signs(tab) == ["Atrium & Lifts"]
  })
}

test "step-free lasts into her next walk, if it was Back that turned it on" {
  play(() => {
    _ = open_sample()
    tab = set_off("Crumb Bakery", "Petal & Stem", is_step_free: true)
    tab.click("I've reached Fountain Plaza")
    tab.click("Step-free")
    tab.back()
    expect tab.is_checked("Step-free")
    tab.click("I've reached Fountain Plaza")
    tab.click("Go somewhere else from here")
    pick(tab, "Starlight Cinema")
    expect signs(tab) == ["Atrium & Lifts"]
  })
}

test "step-free reaches her other tab's address, and that tab doesn't stop her turning it off" {
  play(() => {
    _ = open_sample()
    tab = set_off("Petal & Stem", "Starlight Cinema")
    other = open_tab(tab.address())
    tab.click("Step-free")
    wait(1s)
    expect signs(open_tab(other.address(), browser: "friend's")) == ["Atrium & Lifts"]
    tab.click("Step-free")
    wait(5s)
    expect signs(tab) == ["Garden Steps to B2"] and signs(other) == ["Atrium & Lifts"]
  })
}

test "asking for step-free with no signal takes the stairs off the screen" {
  play(() => {
    _ = open_sample()
    tab = set_off("Petal & Stem", "Starlight Cinema")
    tab.set_network(:offline)
    tab.click("Step-free")
    expect signs(tab).is_empty()
    wait(1m)
    tab.set_network(:ok)
    expect becomes_true(30s, () => signs(tab) == ["Atrium & Lifts"])
  })
}

test "her sign changes when staff find stairs on her route, and she can say that she'd gone" {
  play(() => {
    staff = open_sample()
    tab = set_off("Petal & Stem", "Starlight Cinema", is_step_free: true)
    add_stairs(staff, "Lift to B2 Cinema")
    expect becomes_true(3s, () => signs(tab) == ["Food Market"])
    expect tab.has_text(css(".changed"), "Had you already followed “Atrium & Lifts”?")

    wait(1s)
    tab.click("Yes, and I've reached Atrium")
    expect signs(tab) == ["Fountain Plaza"] and tab.count(css(".changed")) == 0
  })
}

test "a sign that's reworded on the same passage isn't announced" {
  play(() => {
    staff = open_sample()
    tab = set_off("Petal & Stem", "Toy Burrow")
    edit_passage(staff, "Atrium & Lifts", it => PassageDetails {
      ..it,
      first: EndDetails { ..it.first, sign: "Atrium" },
    })

    expect becomes_true(3s, () => signs(tab) == ["Atrium"])
    expect tab.count(css(".changed")) == 0
  })
}

test "if her sign changes twice while she walks, she can still say that she followed the first" {
  play(() => {
    staff = open_sample()
    tab = set_off("Minute Hand Coffee", "Crumb Bakery")
    shut(staff, "Fountain · Exits 2–4")
    expect becomes_true(3s, () => signs(tab) == ["West Arcade"])
    shut(staff, "West Arcade")
    expect becomes_true(3s, () => signs(tab) == ["East Gallery"])

    wait(1s)
    tab.click("Yes, and I've reached Fountain Plaza")
    expect signs(tab) == ["Food Market"]
  })
}

test "whichever sign she followed of those that she was shown, she can say where it led" {
  ways = [
    ("Fountain · Exits 2–4", "Fountain Plaza"),
    ("West Arcade", "West Arcade"),
    ("East Gallery", "East Gallery"),
  ]
  to_shut_or_reopen = [each(0..3), each(0..3), each(0..3)]
  play(() => {
    staff = open_sample()
    tab = set_off("Minute Hand Coffee", "Crumb Bakery")
    var seen = signs(tab)
    for i in to_shut_or_reopen {
      passage = passage_signed(staff, ways[i].0)
      staff.send(Server.passages.set_shut(Seen.of(passage), not passage.is_shut))
      wait(3s)
      current = signs(tab)
      seen.extend(current)
      earlier = ways.filter(((sign, _)) => seen.has(sign) and not current.has(sign))
      expect tab.texts(css(".changed a")).sorted()
        == earlier.map(((_, junction)) => "Yes, and I've reached {junction}").sorted()
    }
  })
}

test "with no route, she's told why and until when, and is offered the nearest exit" {
  play(() => {
    staff = open_sample()
    tab = set_off("Crumb Bakery", "Ramen Tanuki", is_step_free: true)
    expect tab.texts(css(".reason"))
      == ["The only way that's open has stairs. There'll be a route for you at 11:00."]
    shut(staff, "Lantern Alley Eats")
    expect becomes_true(3s, () => tab.has_text(css(".reason"), "Please ask the mall's staff"))

    wait(1s)
    tab.click("Take me to Exit 2 · Bus Terminal instead")
    expect signs(tab) == ["Fountain Plaza"] and tab.is_checked("Step-free")
  })
}

test "she's told if her destination is removed while she walks" {
  play(() => {
    staff = open_sample()
    tab = set_off("Mole Books", "Toy Burrow")
    toys = staff.send(Server.storefronts.list()).last() else panic("the sample has some")
    staff.send(Server.storefronts.remove(Seen.of(toys)))
    expect becomes_true(3s, () => tab.is_visible("That storefront is no longer on the map"))
  })
}

test "from a junction that isn't on the map, she can say what she sees and go on" {
  play(() => {
    _ = open_sample()
    tab = open_tab("/to/{place("Starlight Cinema").id}?here=gone&step_free=true")
    expect tab.is_visible("The map has changed")
    lost_by(tab, "Petal & Stem")
    expect signs(tab) == ["Atrium & Lifts"] and progress(tab) == ["3 signs to go · 6 min"]
  })
}

test "a double tap doesn't skip a sign" {
  play(() => {
    _ = open_sample()
    tab = set_off("Platform News", "Starlight Cinema")
    tab.double_click("I've reached Clock Hall")
    expect signs(tab) == ["Fountain · Exits 2–4"]
  })
}

test "the longest names and signs fit a small phone" {
  play(() => {
    staff = open_sample()
    gallery = passage_signed(staff, "East Gallery")
    var wordy = copy gallery.details
    wordy.first.sign = "W".repeat(80)
    _ = staff.send(Server.passages.update(gallery.id, Edit.of(gallery.details, wordy)))
    needle = place("Thread & Needle")
    old_front = Front { name: needle.name, looks: needle.looks }
    long_front = Front { name: "W".repeat(60), looks: "W".repeat(80) }
    _ = staff.send(Server.storefronts.update_front(needle.id, Edit.of(old_front, long_front)))

    // She's then warned about getting out, which repeats the name.
    shut(staff, "Down to Atrium")
    wait_until_time("20:30")

    tab = open_tab("/")
    tab.resize(320, 640)
    for name in ["Information Desk", long_front.name] {
      expect not tab.overflows_horizontally(css("html"))
      pick(tab, name)
    }

    for label in ["I'm lost", "I've found my sign after all", "I've reached East Gallery"] {
      expect not tab.overflows_horizontally(css("html"))
      tab.click(label)
    }

    expect tab.count(css(".shut-in")) == 1 and not tab.overflows_horizontally(css("html"))
  })
}

test "a shopkeeper's link asks what she can see, and her extra time goes into the address" {
  play(() => {
    _ = open_sample()
    tab = open_tab("/to/{place("Toy Burrow").id}")
    tab.click("Extra time")
    pick(tab, "Platform News")
    expect progress(tab) == ["3 signs to go · 11 min"]
    expect tab.texts(css(".walk")) == ["Walk 5 min to Clock Hall"]
    expect progress(open_tab(tab.address(), browser: "friend's")) == ["3 signs to go · 11 min"]
  })
}

// ## Her needs, whatever she presses

type Move = go_on | get_lost | go_home | back | reload | switch_step_free | switch_extra_time

const switches: [Str] = ["Step-free", "Extra time"]

// It's none on the one screen that has no switches.
fn switched_on(tab: BrowserTab) -> List<Str>? {
  if tab.count(css(".needs")) == 0 { return none }
  switches.filter(label => tab.is_checked(label))
}

fn go_on(tab: BrowserTab) {
  if tab.count(css("a.primary")) > 0 { return tab.click(css("a.primary")) }
  pick(
    tab,
    if tab.is_visible("Change") and tab.has_text(css(".start"), "Crumb Bakery") {
      "Petal & Stem"
    } else {
      "Crumb Bakery"
    },
  )
}

test "only she turns a need off, and her address always has those that she's shown" (
  moves: [Move; 12],
  can_store: Bool,
) {
  set_time_limit(2m)
  play(() => {
    _ = open_sample()
    tab = open_tab("/")
    tab.set_storage_full(not can_store)
    go_on(tab)
    var wanted = List<Str>()
    for move in moves {
      wait(1s)
      is_home = tab.address() == "/"
      match move {
        :go_on => go_on(tab)
        :get_lost => if tab.is_visible("I'm lost") { tab.click("I'm lost") }
        :go_home => tab.click("Central Underground")
        :back => if not is_home { tab.back() }
        :reload => if can_store or not is_home { tab.reload() }  // Nothing else could keep them.
        :switch_step_free | :switch_extra_time => if not is_home {
          label = switches[if move is :switch_step_free { 0 } else { 1 }]
          wanted = switches.filter(it => wanted.has(it) != (it == label))
          tab.click(label)
          expect switched_on(tab) == wanted
        }
      }

      // Back may turn a need on again, since it returns to an address that had it.
      shown = switched_on(tab) else continue
      expect if move is :back { wanted.all(it => shown.has(it)) } else { shown == wanted }
      wanted = shown
      expect tab.address().contains("step_free=true") == shown.has("Step-free")
      expect tab.address().contains("extra_time=true") == shown.has("Extra time")
    }
  })
}
