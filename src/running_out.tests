// A sign is taken down once it's too late to follow it. Each time was worked out by hand from
// sample.stet, where the passage to East Gallery closes at 21:00 and takes 3 minutes.
import sim { always }
import test_tabs { BrowserTab, css, open_tab }
import server/scenarios { becomes_true, wait }
import ./helpers/as_staff { plan }
import ./helpers/as_visitor { ask_at, pick, reach, set_off, tap }
import ./helpers/her_screen {
  deadlines, has_kept, headlines, last_directions, leave_before, set_off_before, signs,
}
import ./helpers/sample_mall { lift, open_sample }
import ./helpers/times { wait_until_time }
import ./main { play }

with scenarios, test_tabs

test "if she waits too long, she's sent round a passage that's about to close" {
  play(() => {
    _ = open_sample()
    wait_until_time("20:56")
    tab = set_off("Minute Hand Coffee", "Thread & Needle")
    expect signs(tab) == ["East Gallery"]
    expect tab.is_visible(set_off_before("20:57"))
    wait(63s)
    expect signs(tab) == ["Fountain · Exits 2–4"]
    expect tab.count(css(".deadline")) == 0
  })
}

test "with no signal, a sign is taken down once it's too late to follow it" {
  play(() => {
    _ = open_sample()
    wait_until_time("20:55")
    tab = set_off("Minute Hand Coffee", "Thread & Needle")
    tab.set_network(:offline)
    wait(110s)
    expect signs(tab) == ["East Gallery"]
    wait(11s)
    expect signs(tab).is_empty() and tab.is_visible("Checking the way…")
    tab.set_network(:ok)
    expect becomes_true(30s, () => signs(tab) == ["Fountain · Exits 2–4"])
  })
}

test "with no signal, her sign is taken down before a closure" {
  play(() => {
    _ = plan(open_sample(), [lift], "14:00", "16:00")
    ask_at("03-01T13:50", "Exit 3 · Museum", "Starlight Cinema", tab => {
      tab.set_network(:offline)
      wait_until_time("13:57:50")
      expect signs(tab) == [lift]
      wait_until_time("13:58")
      expect signs(tab).is_empty()
    })
  })
}

test "with no signal, neither Back nor waking her phone brings back a sign that has run out" {
  play(() => {
    _ = open_sample()
    wait_until_time("20:56")
    tab = set_off("Minute Hand Coffee", "Thread & Needle")
    link = each(some("I'm lost"), some("I've reached East Gallery"), none)
    if link is some(label) { tab.click(label) } else { tab.hide() }
    tab.set_network(:offline)
    wait_until_time("20:57")
    if link is none { tab.show() } else { tab.back() }
    expect tab.is_visible("I'm lost") and signs(tab).is_empty()
  })
}

test "with a signal, her sign is back within seconds of waking her phone" {
  play(() => {
    _ = open_sample()
    wait_until_time("20:50")
    tab = set_off("Minute Hand Coffee", "Thread & Needle")
    tab.hide()
    wait_until_time("20:56")
    tab.show()
    expect becomes_true(3s, () => signs(tab) == ["East Gallery"])
  })
}

// ## On her last route

test "each sign is taken down by its own time to set off, and Back doesn't bring it back" {
  set_time_limit(2m)
  play(() => {
    _ = open_sample()
    wait_until_time("20:20")
    tab = set_off("Platform News", "Thread & Needle")
    tab.set_network(:offline)
    reach(tab, "Clock Hall", minutes: 3)
    expect has_kept(tab, "East Gallery") and tab.count(css(".deadline")) == 0
    wait_until_time("20:56:55")
    expect has_kept(tab, "East Gallery")
    expect tab.is_visible(set_off_before("20:57"))

    wait_until_time("20:57")
    always(
      () => signs(tab).is_empty(),
      () => {
        expect tab.is_visible("Checking the way…") and not tab.is_visible(last_directions)
        tab.click("I'm lost")
        tap(tab, "I've found my sign after all")
        for _ in 0..3 {
          expect tab.address().contains("lost=true") or tab.is_visible("Checking the way…")
          tab.back()
          wait(3s)
        }
      },
    )
  })
}

test "a sign isn't shown if she reaches it too late, and she isn't asked if she followed it" {
  play(() => {
    _ = open_sample()
    wait_until_time("20:53")
    tab = set_off("Platform News", "Thread & Needle")
    tab.set_network(:offline)
    tab.click("I'm lost")
    wait_until_time("20:57")
    pick(tab, "Information Desk")
    always(() => signs(tab).is_empty(), () => wait(10s))
    expect tab.is_visible("Checking the way…") and not tab.is_visible("Had you already set off?")
    tab.set_network(:ok)
    expect becomes_true(10s, () => signs(tab) == ["Fountain · Exits 2–4"])
    expect tab.count(css(".changed")) == 0
  })
}

test "if she sets off in time, she can go on though each sign is taken down as she walks" {
  play(() => {
    _ = open_sample()
    wait_until_time("20:53")
    tab = set_off("Platform News", "Thread & Needle", is_step_free: true)
    tab.set_network(:offline)
    for (sign, junction) in [
      ("Shops & Clock Hall", "Clock Hall"), ("East Gallery", "East Gallery"),
    ] {
      expect signs(tab) == [sign]
      wait(3m)
      expect signs(tab).is_empty() and tab.is_visible("Had you already set off?")
      tap(tab, "Yes, and I've reached {junction}")
    }

    expect tab.is_visible("You've arrived")
  })
}

test "she can go on after a passage that's behind her has closed" {
  play(() => {
    _ = open_sample()
    wait_until_time("20:56")
    tab = set_off("Thread & Needle", "Central Station")
    tab.set_network(:offline)
    tab.click("I've reached Clock Hall")
    wait_until_time("21:01")
    expect has_kept(tab, "Trains")
  })
}

// ## Neither early nor late

test "a sign that came slowly is still taken down in time" {
  play(() => {
    _ = open_sample()
    wait_until_time("20:56")
    tab = open_tab("/")
    pick(tab, "Minute Hand Coffee")
    tab.set_network(:late_reply(8s), only: "directions")
    pick(tab, "Thread & Needle")
    tab.set_network(:offline)
    wait_until_time("20:56:55")
    expect signs(tab) == ["East Gallery"]
    wait_until_time("20:57")
    expect signs(tab).is_empty()
  })
}

test "a slow update to her sign doesn't put off taking it down" {
  play(() => {
    _ = open_sample()
    wait_until_time("20:56")
    tab = set_off("Minute Hand Coffee", "Thread & Needle")
    wait(4s)
    tab.set_network(:late_reply(5s), only: "/_calls/live")
    wait(2s)
    tab.set_network(:lost_request(1000), only: "/_calls/")  // The line dies with no warning.
    wait_until_time("20:56:55")
    expect signs(tab) == ["East Gallery"]
    wait_until_time("20:57")
    expect signs(tab).is_empty()
  })
}

test "a moment of signal after a sleep or an outage doesn't take her signs down early" {
  set_time_limit(3m)
  is_asleep = each(true, false)
  play(() => {
    _ = open_sample()
    wait_until_time("20:25")
    tab = set_off("Platform News", "Thread & Needle", is_step_free: true)
    if is_asleep { tab.hide() } else { tab.set_network(:offline) }
    wait_until_time("20:42")
    always(
      () => signs(tab) == ["Shops & Clock Hall"],
      () => {
        if is_asleep { tab.show() } else { tab.set_network(:ok) }
        wait(1s)
        tab.set_network(:offline)
        wait(10s)
      },
    )

    wait_until_time("20:45")
    tap(tab, "I've reached Clock Hall")
    expect signs(tab) == ["East Gallery"] and deadlines(tab) == [set_off_before("20:57")]
    expect headlines(tab) == [leave_before("20:57")]
    wait_until_time("20:56:50")
    expect signs(tab) == ["East Gallery"]
    wait_until_time("20:57")
    expect signs(tab).is_empty()
  })
}

test "a closure that staff save on her route doesn't take her signs down early" {
  set_time_limit(2m)
  play(() => {
    staff = open_sample()
    tab = set_off("Exit 4 · Riverside", "Starlight Cinema", is_step_free: true)
    wait_until_time("09:10")
    always(
      () => signs(tab) == ["Garden & Cinema"],
      () => {
        _ = plan(staff, ["Sunken Garden"], "09:20", "10:00")
        expect becomes_true(3s, () => deadlines(tab) == [set_off_before("09:15")])
        tab.set_network(:offline)
        wait(10s)
      },
    )

    wait_until_time("09:13")
    tap(tab, "I've reached Sunken Garden")
    expect signs(tab) == ["Cinema"] and deadlines(tab) == [set_off_before("09:18")]
  })
}

type Seconds = Int where 5 <= it <= 40
type Spell = good | asleep | offline | dead_line | slow_replies | slow_requests

fn go_through(tab: BrowserTab, spell: Spell, length: Duration, reloads: Bool) {
  until = Clock.now() + length
  var must_reload = reloads and spell is :good | :slow_replies | :slow_requests
  while Clock.now() < until {
    match spell {
      :good => {}
      :asleep => tab.hide()
      :offline => tab.set_network(:offline)
      :dead_line => tab.set_network(:lost_request(100_000), only: "/_calls/", optional: true)
      :slow_replies => tab.set_network(:late_reply(length / 2), only: "/_calls/", optional: true)
      :slow_requests => tab.set_network(:late_request(length / 2), only: "/_calls/", optional: true)
    }

    if replace(edit must_reload, false) { tab.reload() }
    wait(500ms)
  }
}

// Showing the tab has it ask at once.
fn wake_for_a_second(tab: BrowserTab) {
  tab.hide()
  tab.set_network(:ok)
  tab.show()
  wait(1s)
  tab.set_network(:offline)
}

test "a prompt answer makes up for a page that loaded slowly" {
  play(() => {
    _ = open_sample()
    wait_until_time("20:56")
    tab = set_off("Information Desk", "Thread & Needle", is_step_free: true)
    go_through(tab, :slow_requests, 7s, true)
    wake_for_a_second(tab)
    wait_until_time("20:56:56")
    expect signs(tab) == ["East Gallery"]
  })
}

// Her route has no time to set off by until staff's closure gives it one, which is 09:04.
test "whatever her signal does, a sign is never late, and after a prompt answer it's barely early" (
  spells: [(Spell, Seconds, Bool); 3],
  ends_well: Bool,
) {
  set_time_limit(3m)
  play(() => {
    staff = open_sample()
    tab = set_off("Exit 4 · Riverside", "Starlight Cinema", is_step_free: true)
    wait(20s)
    _ = plan(staff, ["Sunken Garden"], "09:09", "10:00")
    expect becomes_true(3s, () => deadlines(tab) == [set_off_before("09:04")])
    for (spell, seconds, reloads) in spells {
      tab.set_network(:ok)
      tab.show()
      go_through(tab, spell, 1s * seconds, reloads)
    }

    if ends_well { wake_for_a_second(tab) }
    tab.set_network(:offline)
    tab.show()
    wait_until_time("09:03:56")
    if ends_well { expect signs(tab) == ["Garden & Cinema"] }
    wait_until_time("09:04")
    expect signs(tab).is_empty()
  })
}
