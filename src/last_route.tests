// What becomes of her last route while she's away from its signs. Each figure was worked out by
// hand from sample.stet.
import calls { Seen }
import sim { always }
import test_tabs { BrowserTab, css }
import server/scenarios { TestClient, anonymous, becomes_true, wait }
import ../share/hours { daily }
import ./helpers/as_staff { add_stairs, edit_storefront, plan, reopen, set_week, shut }
import ./helpers/as_visitor { cinema_walk, lost_by, pick, reach, set_off, step_free, tap, tap_on }
import ./helpers/her_screen {
  deadlines, has_kept, headlines, is_told_to_wait, leave_before, progress, set_off_before, signs,
}
import ./helpers/sample_mall { open_sample, passage_signed, place }
import ./helpers/times { wait_until_time }
import ./main { play }
import ./passages
import ./guide
import ./storefronts { StorefrontDetails }
import ./closures

with scenarios, test_tabs

const atrium = "Atrium & Lifts"

// ## Leaving the walk's screen

test "with no signal, a tap on the mall's name or one Back too many doesn't lose her route" {
  play(() => {
    _ = open_sample()
    tab = cinema_walk()
    tab.set_network(:offline)
    reach(tab, "Clock Hall")
    taps_name = each(true, false)
    if taps_name {
      tab.click("Central Underground")
      tab.back()
    } else {
      for _ in 0..2 { tab.back() }
      expect tab.is_visible("Where to?")
      tab.forward()
    }

    wait(3s)
    expect has_kept(tab, if taps_name { "Fountain · Exits 2–4" } else { "Clock Hall & Trains" })
  })
}

test "Back doesn't show a sign that staff ruled out while she was on the first screen" {
  play(() => {
    staff = open_sample()
    tab = cinema_walk()
    for junction in ["Clock Hall", "Fountain Plaza"] { reach(tab, junction) }
    tab.click("Central Underground")
    add_stairs(staff, atrium)
    wait(1m)
    tab.set_network(:offline)
    always(
      () => signs(tab) != [atrium],
      () => {
        tab.back()
        wait(3s)
      },
    )
    expect has_kept(tab, "Food Market")
  })
}

type Wander = go_on | get_lost | go_home | go_to_office | pick_start | back | forward | stand

// She never picks a destination or reloads. `history` is her browser's, with the sign that each
// step of it should show, if any.
test "wherever she wanders with no signal, each junction of her walk still has its sign" (
  moves: [Wander; 10],
) {
  set_time_limit(3m)
  onward = [
    "Clock Hall & Trains",
    "Fountain · Exits 2–4",
    atrium,
    "Lifts · Exit 3",
    "Lift to B2 Cinema",
  ]
  play(() => {
    _ = open_sample()
    tab = cinema_walk()
    tab.set_network(:offline)
    var history: List<Int?> = [none, none, 0], at = 2, has_stood = false
    for move in moves {
      (address, stop) = (tab.address(), copy history[at])
      match move {
        :go_on => if stop is some(it) and it < 4 { tab.click(css("a.primary")) }
        :get_lost => if stop is not none { tab.click("I'm lost") }
        :go_home => if address.starts_with("/to/") { tab.click("Central Underground") }
        :go_to_office => if address.starts_with("/to/") { tab.click("Staff and shopkeepers") }
        :pick_start => if address == "/" and tab.is_visible("What can you see?") {
          pick(tab, "Crumb Bakery")
        }
        :back => if at > 0 {
          tab.back()
          at -= 1
        }
        :forward => if at + 1 < history.size {
          tab.forward()
          at += 1
        }
        // The page keeps a screen's results for five minutes. One wait that long is enough.
        :stand => wait(if replace(edit has_stood, true) { 10s } else { 6m })
      }

      wait(3s)
      if move is not :back | :forward and tab.address() != address {
        at += 1
        history.truncate(at)
        history.push(if move is :go_on { stop.map(it => it + 1) } else { none })
      }

      if history[at] is some(it) { expect signs(tab) == [onward[it]] }
    }
  })
}

test "a reload forgets her route" {
  play(() => {
    _ = open_sample()
    tab = cinema_walk()
    tab.set_network(:lost_request(100_000), only: "directions")
    tab.reload()
    wait(3s)
    expect is_told_to_wait(tab)
  })
}

// ## Staff's changes

test "she isn't sent by a passage that staff ruled out while she was lost and had a signal" {
  change = each("stairs", "shut", "nothing")
  play(() => {
    staff = open_sample()
    tab = cinema_walk()
    tab.click("I'm lost")
    if change == "stairs" { add_stairs(staff, atrium) }
    if change == "shut" { shut(staff, atrium) }
    wait(1m)
    tab.set_network(:offline)
    pick(tab, "Petal & Stem")
    wait(3s)
    if change == "nothing" {
      expect has_kept(tab, atrium)
      return
    }

    expect is_told_to_wait(tab)
    tab.set_network(:ok)
    expect becomes_true(10s, () => signs(tab) == ["Food Market"])
    expect progress(tab) == ["4 signs to go · 11 min"]
  })
}

test "she's warned if staff shut her way out while she was lost and had a signal" {
  play(() => {
    staff = open_sample()
    wait_until_time("22:30")
    tab = set_off("Exit 3 · Museum", "Starlight Cinema", is_step_free: true)
    tab.click("I'm lost")
    shut(staff, "Garden & Cinema")
    wait(10s)
    tab.set_network(:offline)
    tap(tab, "I've found my sign after all")
    expect has_kept(tab, "Lift to B2 Cinema")
    expect headlines(tab) == [leave_before("22:58", name: "Starlight Cinema")]
  })
}

test "her route takes a passage that staff reopened while she was lost and had a signal" {
  play(() => {
    staff = open_sample()
    shut(staff, atrium)
    tab = cinema_walk()
    expect signs(tab) == ["Food Market"] and progress(tab) == ["4 signs to go · 12 min"]
    tab.click("I'm lost")
    reopen(staff, atrium)
    wait(1m)
    tab.set_network(:offline)
    pick(tab, "Petal & Stem")
    wait(3s)
    expect has_kept(tab, atrium) and progress(tab) == ["3 signs to go · 6 min"]
    lost_by(tab, "Crumb Bakery")
    expect is_told_to_wait(tab)
  })
}

test "her sign loses its time to set off if staff canceled the closure while she was lost" {
  play(() => {
    staff = open_sample()
    closure = plan(staff, ["Sunken Garden"], "09:20", "10:00")
    tab = set_off("Exit 4 · Riverside", "Starlight Cinema", is_step_free: true)
    expect signs(tab) == ["Garden & Cinema"] and deadlines(tab) == [set_off_before("09:15")]
    tab.click("I'm lost")
    staff.send(Server.closures.cancel(Seen.of(closure)))
    wait(1m)
    tab.set_network(:offline)
    tap(tab, "I've found my sign after all")
    wait_until_time("09:16")
    expect has_kept(tab, "Garden & Cinema") and deadlines(tab).is_empty()
  })
}

test "renaming her destination changes its name, and neither her directions nor her route" {
  play(() => {
    staff = open_sample()
    wait_until_time("20:30")
    tab = set_off("Platform News", "Thread & Needle", is_step_free: true)
    edit_storefront(staff, "Thread & Needle", it => StorefrontDetails {
      ..it,
      name: "Pins & Needles",
    })

    always(() => tab.count(css(".changed")) == 0, () => wait(1m))
    tab.set_network(:offline)
    reach(tab, "Clock Hall")
    expect tab.texts(css(".heading-for")) == ["To Pins & Needles"] and has_kept(tab, "East Gallery")
    expect headlines(tab) == [leave_before("20:57", name: "Pins & Needles")]
    expect deadlines(tab) == [set_off_before("20:57")]
  })
}

test "her route follows a destination that staff moved while she was lost and had a signal" {
  play(() => {
    staff = open_sample()
    tab = set_off("Petal & Stem", "Toy Burrow", is_step_free: true)
    tab.click("I'm lost")
    junction_id = place("Mole Books").junction_id
    edit_storefront(staff, "Toy Burrow", it => StorefrontDetails { ..it, junction_id })
    wait(1m)
    tab.set_network(:offline)
    pick(tab, "Information Desk")
    wait(3s)
    expect has_kept(tab, "West Arcade") and progress(tab) == ["1 sign to go · 2 min"]
    reach(tab, "West Arcade")
    expect tab.is_visible("You've arrived")
  })
}

// The cinema walk: a storefront at each junction, and the passage on from it by its first sign.
const way: [(Str, Str)] = [
  ("Mole Books", "West Arcade"),
  ("Information Desk", "Fountain · Exits 2–4"),
  ("Petal & Stem", atrium),
  ("Toy Burrow", "Lifts · Exit 3"),
  ("Exit 3 · Museum", "Lift to B2 Cinema"),
]

type Stop = Int where 0 <= it <= 4
type Change = stairs | shut | closure | hours | removal
type Page = sign | lost | home | where_to | arrived | office

fn rule_out(staff: TestClient, sign: Str, change: Change) {
  match change {
    :stairs => add_stairs(staff, sign)
    :shut => shut(staff, sign)
    :closure => _ = plan(staff, [sign], "09:01", "10:00")
    :hours => set_week(staff, sign, daily("10:00", "22:00"))
    :removal => staff.send(Server.passages.remove(Seen.of(passage_signed(staff, sign))))
  }
}

fn go_to(tab: BrowserTab, page: Page) {
  match page {
    :sign => {}
    :lost => tab.click("I'm lost")
    :home => tab.click("Central Underground")
    :where_to => {
      tab.click("Central Underground")
      pick(tab, "Crumb Bakery")
    }
    :arrived => while not tab.is_visible("You've arrived") { tap_on(tab) }
    :office => tab.click("Staff and shopkeepers")
  }
}

// With `is_stuck`, the request by which her page follows changes has died with no warning.
test "on whichever page she has ten seconds of signal, she then gets no sign that's out of date" (
  walked: Stop,
  page: Page,
  change: Change,
  passage: Stop,
  is_stuck: Bool,
) {
  set_time_limit(3m)
  play(() => {
    staff = open_sample()
    tab = cinema_walk()
    for _ in 0..walked { tap_on(tab) }
    go_to(tab, page)
    if is_stuck {
      tab.set_network(:late_reply(1m), only: "/_calls/live", optional: true)
    }

    wait(3s)
    rule_out(staff, way[passage].1, change)
    wait(10s)
    tab.set_network(:offline)

    while not tab.address().starts_with("/to/") { tab.back() }
    if page is :lost { tab.back() }
    for (name, _) in way {
      lost_by(tab, name)
      if is_told_to_wait(tab) { continue }
      asking =
        Server.guide.directions(place(name).junction_id, place("Starlight Cinema").id, step_free)
      :follow(fresh) = anonymous().send(asking) else panic("she has a sign, but there's no route")
      step = fresh.steps[0]
      expect has_kept(tab, step.sign) and progress(tab)[0].ends_with("· {step.minutes_left} min")
    }
  })
}
