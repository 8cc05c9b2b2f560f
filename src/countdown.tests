// The times on a visitor's screen, as they pass. Each was worked out by hand from sample.stet.
import sim { always }
import test_tabs { BrowserTab }
import server/scenarios { anonymous, becomes_true, wait }
import ../share/hours { clock_text }
import ./helpers/as_staff { plan }
import ./helpers/as_visitor { set_off, step_free, tap, tap_on }
import ./helpers/her_screen {
  cant_get_out, deadlines, headlines, leave_before, set_off_before, signs,
}
import ./helpers/sample_mall { open_sample, place }
import ./helpers/times { wait_until_time }
import ./main { play }
import ./guide

with scenarios, test_tabs

// ## Whichever sign is up

// The gallery closes at 21:00 and takes 3 minutes, and the only other way out has stairs.
test "the sign that's up when her signal drops gains its warning and its time to set off" {
  set_time_limit(3m)
  asks_at = each("19:50", "20:50")
  play(() => {
    _ = open_sample()
    wait_until_time(asks_at)
    tab = set_off("Information Desk", "Thread & Needle", is_step_free: true)
    tab.set_network(:offline)
    (in_time, closes_soon) = (leave_before("20:57"), set_off_before("20:57"))
    cases: List<(Str, List<Text>, List<Text>)> = [
      ("19:51", [], []),
      ("19:55", [in_time], []),
      ("20:30", [in_time], [closes_soon]),
      ("20:55", [cant_get_out], [closes_soon]),
    ]
    for (of_day, warned, told) in cases {
      if of_day < asks_at { continue }
      wait_until_time(of_day)
      expect signs(tab) == ["East Gallery"] and (headlines(tab), deadlines(tab)) == (warned, told)
    }

    wait_until_time("20:57")
    expect signs(tab).is_empty()
  })
}

// The signs, warnings and times to set off that the server's answer would put on her screen now.
fn with_a_signal(by: Str, destination: Str) -> (List<Text>, List<Text>, List<Text>) {
  asking = Server.guide.directions(place(by).junction_id, place(destination).id, step_free)
  match anonymous().send(asking) {
    :follow(step) => {
      soon = if step.deadline is some(it) and it.moment - Clock.now() <= 30m {
        [set_off_before(clock_text(it.at))]
      } else {
        List<Text>()
      }

      ([step.sign], in_words(step.warning), soon)
    }
    :arrived(stay) => ([], in_words(stay.warning), [])
    else => ([], [], [])
  }
}

fn in_words(warning: guide.Warning?) -> List<Text> {
  match warning {
    none => []
    some(:no_way_out) => [cant_get_out]
    some(:leave_before(at)) => [leave_before(clock_text(at))]
  }
}

// Each start is shortly before something on her screen should change. She may ask at any of the
// three junctions, lose her signal at any from there, and stay at any from there.
test "wherever she stays with no signal, she's told each minute what she would be with one" {
  set_time_limit(3m)
  (start, asks) = (each("19:50:30", "20:20:30", "20:50:30"), each(0..=2))
  drops = each(asks..=2)
  stays = each(drops..=2)
  way: [Str] = ["Platform News", "Information Desk", "Bright Eyes Opticians"]
  play(() => {
    _ = open_sample()
    wait_until_time(start)
    tab = set_off(way[asks], "Thread & Needle", is_step_free: true)
    for _ in asks..drops { tap_on(tab) }
    tab.set_network(:offline)
    for _ in drops..stays { tap_on(tab) }
    for _ in 0..7 {
      wait(1m)
      expect (signs(tab), headlines(tab), deadlines(tab))
        == with_a_signal(way[stays], "Thread & Needle")
    }
  })
}

// ## Neither early nor late

test "a moment of signal after a sleep or an outage doesn't take her signs down early" {
  set_time_limit(3m)
  is_asleep = each(true, false)
  play(() => {
    _ = open_sample()
    wait_until_time("20:25")
    tab = set_off("Platform News", "Thread & Needle", is_step_free: true)
    if is_asleep { tab.hide() } else { tab.set_network(:offline) }
    wait_until_time("20:42")
    always(
      () => signs(tab) == ["Shops & Clock Hall"],
      () => {
        if is_asleep { tab.show() } else { tab.set_network(:ok) }
        wait(1s)
        tab.set_network(:offline)
        wait(10s)
      },
    )

    wait_until_time("20:45")
    tap(tab, "I've reached Clock Hall")
    expect signs(tab) == ["East Gallery"] and deadlines(tab) == [set_off_before("20:57")]
    expect headlines(tab) == [leave_before("20:57")]
    wait_until_time("20:56:50")
    expect signs(tab) == ["East Gallery"]
    wait_until_time("20:57")
    expect signs(tab).is_empty()
  })
}

test "a closure that staff save on her route doesn't take her signs down early" {
  set_time_limit(2m)
  play(() => {
    staff = open_sample()
    tab = set_off("Exit 4 · Riverside", "Starlight Cinema", is_step_free: true)
    wait_until_time("09:10")
    always(
      () => signs(tab) == ["Garden & Cinema"],
      () => {
        _ = plan(staff, ["Sunken Garden"], "09:20", "10:00")
        expect becomes_true(3s, () => deadlines(tab) == [set_off_before("09:15")])
        tab.set_network(:offline)
        wait(10s)
      },
    )

    wait_until_time("09:13")
    tap(tab, "I've reached Sunken Garden")
    expect signs(tab) == ["Cinema"] and deadlines(tab) == [set_off_before("09:18")]
  })
}

type Seconds = Int where 5 <= it <= 40
type Spell = good | asleep | offline | dead_line | slow_replies | slow_requests

fn go_through(tab: BrowserTab, spell: Spell, length: Duration, reloads: Bool) {
  until = Clock.now() + length
  var must_reload = reloads and spell is :good | :slow_replies | :slow_requests
  while Clock.now() < until {
    match spell {
      :good => {}
      :asleep => tab.hide()
      :offline => tab.set_network(:offline)
      :dead_line => tab.set_network(:lost_request(100_000), only: "/_calls/", optional: true)
      :slow_replies => tab.set_network(:late_reply(length / 2), only: "/_calls/", optional: true)
      :slow_requests => tab.set_network(:late_request(length / 2), only: "/_calls/", optional: true)
    }

    if replace(edit must_reload, false) { tab.reload() }
    wait(500ms)
  }
}

// Showing the tab has it ask at once.
fn wake_for_a_second(tab: BrowserTab) {
  tab.hide()
  tab.set_network(:ok)
  tab.show()
  wait(1s)
  tab.set_network(:offline)
}

test "a prompt answer makes up for a page that loaded slowly" {
  play(() => {
    _ = open_sample()
    wait_until_time("20:56")
    tab = set_off("Information Desk", "Thread & Needle", is_step_free: true)
    go_through(tab, :slow_requests, 7s, true)
    wake_for_a_second(tab)
    wait_until_time("20:56:56")
    expect signs(tab) == ["East Gallery"]
  })
}

// Her route has no time to set off by until staff's closure gives it one, which is 09:04.
test "whatever her signal does, a sign is never late, and after a prompt answer it's barely early" (
  spells: [(Spell, Seconds, Bool); 3],
  ends_well: Bool,
) {
  set_time_limit(3m)
  play(() => {
    staff = open_sample()
    tab = set_off("Exit 4 · Riverside", "Starlight Cinema", is_step_free: true)
    wait(20s)
    _ = plan(staff, ["Sunken Garden"], "09:09", "10:00")
    expect becomes_true(3s, () => deadlines(tab) == [set_off_before("09:04")])
    for (spell, seconds, reloads) in spells {
      tab.set_network(:ok)
      tab.show()
      go_through(tab, spell, 1s * seconds, reloads)
    }

    if ends_well { wake_for_a_second(tab) }
    tab.set_network(:offline)
    tab.show()
    wait_until_time("09:03:56")
    if ends_well { expect signs(tab) == ["Garden & Cinema"] }
    wait_until_time("09:04")
    expect signs(tab).is_empty()
  })
}
