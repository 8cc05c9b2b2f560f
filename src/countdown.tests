// The times on a visitor's screen, as they pass. Each was worked out by hand from sample.stet.
import sim { always }
import test_tabs { BrowserTab, css }
import server/scenarios { becomes_true, wait }
import ./closures { plan }
import ./getting_out { headlines, leave_before }
import ./guide { wait_until }
import ./main { play }
import ./no_signal { tap }
import ./sample { open_sample }
import ./walk { set_off, signs }

with scenarios, test_tabs

fn deadlines(tab: BrowserTab) -> List<Text> { tab.texts(css(".deadline")) }

fn set_off_before(of_day: Str) -> Text {
  "Set off before {of_day}. A passage on this route closes soon."
}

// ## Neither early nor late

test "a moment of signal after a sleep or an outage doesn't take her signs down early" {
  set_time_limit(3m)
  is_asleep = each(true, false)
  play(() => {
    _ = open_sample()
    wait_until("20:25")
    tab = set_off("Platform News", "Thread & Needle", is_step_free: true)
    if is_asleep { tab.hide() } else { tab.set_network(:offline) }
    wait_until("20:42")
    always(
      () => signs(tab) == ["Shops & Clock Hall"],
      () => {
        if is_asleep { tab.show() } else { tab.set_network(:ok) }
        wait(1s)
        tab.set_network(:offline)
        wait(10s)
      },
    )

    wait_until("20:45")
    tap(tab, "I've reached Clock Hall")
    expect signs(tab) == ["East Gallery"] and deadlines(tab) == [set_off_before("20:57")]
    expect headlines(tab) == [leave_before("20:57")]
    wait_until("20:56:50")
    expect signs(tab) == ["East Gallery"]
    wait_until("20:57")
    expect signs(tab).is_empty()
  })
}

test "a closure that staff save on her route doesn't take her signs down early" {
  set_time_limit(2m)
  play(() => {
    staff = open_sample()
    tab = set_off("Exit 4 · Riverside", "Starlight Cinema", is_step_free: true)
    wait_until("09:10")
    always(
      () => signs(tab) == ["Garden & Cinema"],
      () => {
        _ = plan(staff, ["Sunken Garden"], "09:20", "10:00")
        expect becomes_true(3s, () => deadlines(tab) == [set_off_before("09:15")])
        tab.set_network(:offline)
        wait(10s)
      },
    )

    wait_until("09:13")
    tap(tab, "I've reached Sunken Garden")
    expect signs(tab) == ["Cinema"] and deadlines(tab) == [set_off_before("09:18")]
  })
}
