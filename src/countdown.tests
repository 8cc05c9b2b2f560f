// With no signal, her warning and her time to set off still appear as time passes. Each time was
// worked out by hand from sample.stet.
import sim
import test_tabs
import server/scenarios { anonymous, wait }
import ../share/getting_out { Warning }
import ../share/time_text { clock_text }
import ./helpers/as_visitor { set_off, step_free, tap_on }
import ./helpers/her_screen {
  cant_get_out, deadlines, headlines, leave_before, set_off_before, signs,
}
import ./helpers/sample_mall { open_sample, place }
import ./helpers/times { wait_until_time }
import ./main { play }
import ./guide

with scenarios, test_tabs

// The gallery closes at 21:00 and takes 3 minutes, and the only other way out has stairs.
test "the sign that's up when her signal drops gains its warning and its time to set off" {
  set_time_limit(3m)
  asks_at = each("19:50", "20:50")
  play(() => {
    _ = open_sample()
    wait_until_time(asks_at)
    tab = set_off("Information Desk", "Thread & Needle", is_step_free: true)
    tab.set_network(:offline)
    (in_time, closes_soon) = (leave_before("20:57"), set_off_before("20:57"))
    cases: List<(Str, List<Text>, List<Text>)> = [
      ("19:51", [], []),
      ("19:55", [in_time], []),
      ("20:30", [in_time], [closes_soon]),
      ("20:55", [cant_get_out], [closes_soon]),
    ]
    for (of_day, warned, told) in cases {
      if of_day < asks_at { continue }
      wait_until_time(of_day)
      expect signs(tab) == ["East Gallery"] and (headlines(tab), deadlines(tab)) == (warned, told)
    }

    wait_until_time("20:57")
    expect signs(tab).is_empty()
  })
}

// With extra time, the gallery takes 5 minutes.
test "her warning and her time to set off allow for her extra time" {
  set_time_limit(3m)
  play(() => {
    _ = open_sample()
    wait_until_time("19:45")
    tab = set_off("Information Desk", "Thread & Needle", is_step_free: true)
    tab.click("Extra time")
    tab.set_network(:offline)
    (in_time, closes_soon) = (leave_before("20:55"), set_off_before("20:55"))
    cases: List<(Str, List<Text>, List<Text>)> = [
      ("19:49", [], []),
      ("19:51", [in_time], []),
      ("20:26", [in_time], [closes_soon]),
      ("20:51", [cant_get_out], [closes_soon]),
    ]
    for (of_day, warned, told) in cases {
      wait_until_time(of_day)
      expect signs(tab) == ["East Gallery"] and (headlines(tab), deadlines(tab)) == (warned, told)
    }

    wait_until_time("20:55")
    expect signs(tab).is_empty()
  })
}

// The signs, warnings and times to set off that the server's answer would put on her screen now.
fn with_a_signal(by: Str, destination: Str) -> (List<Text>, List<Text>, List<Text>) {
  asking = Server.guide.directions(place(by).junction_id, place(destination).id, step_free)
  match anonymous().send(asking) {
    :follow(itinerary) => {
      step = itinerary.steps[0]
      soon = if step.deadline is some(it) and it.moment - Clock.now() <= 30m {
        [set_off_before(clock_text(it.at))]
      } else {
        List<Text>()
      }

      ([step.sign], in_words(itinerary.stay.warning), soon)
    }
    :arrived(stay) => ([], in_words(stay.warning), [])
    else => ([], [], [])
  }
}

fn in_words(warning: Warning?) -> List<Text> {
  match warning {
    none => []
    some(:no_way_out) => [cant_get_out]
    some(:leave_before(at)) => [leave_before(clock_text(at))]
  }
}

// Each start is shortly before something on her screen should change. She may ask at any of the
// three junctions, lose her signal at any from there, and stay at any from there.
test "wherever she stays with no signal, she's told each minute what she would be with one" {
  set_time_limit(3m)
  (start, asks) = (each("19:50:30", "20:20:30", "20:50:30"), each(0..=2))
  drops = each(asks..=2)
  stays = each(drops..=2)
  way: [Str] = ["Platform News", "Information Desk", "Bright Eyes Opticians"]
  play(() => {
    _ = open_sample()
    wait_until_time(start)
    tab = set_off(way[asks], "Thread & Needle", is_step_free: true)
    for _ in asks..drops { tap_on(tab) }
    tab.set_network(:offline)
    for _ in drops..stays { tap_on(tab) }
    for _ in 0..7 {
      wait(1m)
      expect (signs(tab), headlines(tab), deadlines(tab))
        == with_a_signal(way[stays], "Thread & Needle")
    }
  })
}
