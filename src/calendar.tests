// A visitor in the sample mall is guided round planned closures. Each time was worked out by hand.
import calls { Seen }
import test_tabs { BrowserTab, css }
import time
import server/scenarios { anonymous, becomes_true, kill, start }
import ./helpers/as_staff { closing, plan, reopen, set_week, set_zone, shut }
import ./helpers/as_visitor { ask_at, gallery_walk_at, step_free }
import ./helpers/drawn_mall { close }
import ./helpers/her_screen {
  has_route_next, headlines, leave_before, no_way_out, progress, set_off_before, signs, warnings,
}
import ./helpers/sample_mall { gallery, garden, lift, open_sample, passage_signed, place }
import ./helpers/times { wall }
import ./main { play }
import ./mall_clock { utc }
import ./closures
import ./guide

with scenarios, test_tabs

const museum_exit = "Exit 3 · Museum"
const cinema = "Starlight Cinema"

fn cinema_walk_at(of_day: Str, look: fn(BrowserTab)) {
  ask_at("03-01T{of_day}", museum_exit, cinema, look)
}

test "she takes the lift until she couldn't be through it before its closure, and again after" {
  play(() => {
    _ = plan(open_sample(), [lift], "14:00", "16:00")
    ask_at(
      "03-01T13:50",
      "Toy Burrow",
      cinema,
      tab => expect tab.is_visible(set_off_before("13:56")),
    )
    cinema_walk_at("13:50", tab => {
      expect signs(tab) == [lift] and tab.is_visible(set_off_before("13:58"))
      tab.click("Extra time")
      expect signs(tab) == [lift] and tab.is_visible(set_off_before("13:57"))
      tab.click("Extra time")
    })

    for of_day in ["13:58", "15:59"] {
      cinema_walk_at(of_day, tab => {
        expect signs(tab) == ["Atrium"] and progress(tab) == ["6 signs to go · 15 min"]
      })
    }

    cinema_walk_at("16:00", tab => expect signs(tab) == [lift])
  })
}

test "the minutes beside destinations, and the exit that she's offered, go round a closure" {
  play(() => {
    staff = open_sample()
    _ = plan(staff, [lift, "Lifts · Exit 3"], "08:00", "16:00")
    minutes =
      anonymous().send(Server.guide.minutes_from(place("Toy Burrow").junction_id, step_free))
    expect minutes.get(place(cinema).junction_id) == 13
    expect not minutes.has(place(museum_exit).junction_id)
    ask_at("03-01T09:00", cinema, "Ramen Tanuki", tab => {
      expect tab.is_visible("Take me to Exit 4 · Riverside instead")
    })
  })
}

test "she's warned that a closure would shut her in, and told so once it has" {
  play(() => {
    _ = plan(open_sample(), [lift, garden], "14:00", "16:00")
    cinema_walk_at("13:30", tab => {
      expect headlines(tab) == [leave_before("13:58", name: cinema)]
      tab.click("Step-free")
      expect signs(tab) == [lift] and warnings(tab).is_empty()
    })

    ask_at("03-01T14:10", cinema, museum_exit, tab => {
      expect has_route_next(tab, "at 16:00") and warnings(tab) == [no_way_out]
    })
  })
}

test "a gap between closures has to be long enough, and they're apart from shutting by hand" {
  play(() => {
    staff = open_sample()
    _ = plan(staff, [gallery], "14:00", "16:00")
    second = plan(staff, [gallery], "16:02", "22:00")
    gallery_walk_at("03-01T14:30", tab => {
      expect has_route_next(tab, "tomorrow at 07:00")
      staff.send(Server.closures.cancel(Seen.of(second)))
      expect becomes_true(3s, () => has_route_next(tab, "at 16:00"))

      shut(staff, gallery)
      expect becomes_true(3s, () => not has_route_next(tab, "at 16:00"))
      reopen(staff, gallery)
      expect becomes_true(3s, () => has_route_next(tab, "at 16:00"))
      shut(staff, gallery)
    })

    gallery_walk_at("03-01T16:00", tab => expect tab.is_visible("No step-free route right now"))
  })
}

test "she's told of her next route only if it's before this time next week" {
  play(() => {
    _ = plan(open_sample(), [gallery], "08:00", "03-08T12:00")
    restarts = each(false, true)
    for (of_day, told) in [
      ("11:59", "Please ask the mall's staff for help."),
      ("12:01", "There'll be a route for you on Monday 8 March at 12:00."),
    ] {
      if restarts {
        kill()
        start([])
      }

      gallery_walk_at("03-01T{of_day}", tab => {
        expect tab.texts(css(".reason")) == ["The only way that's open has stairs. {told}"]
      })
    }
  })
}

test "a closure may have the earliest and the latest dates that there are" {
  play(() => {
    staff = open_sample()
    for (sign, first_day) in [(lift, (9999, 12, 31)), (gallery, (0, 1, 1))] {
      var details = closing([passage_signed(staff, sign).id], "00:00", "23:59")
      details.starts.date = time.Date.of(first_day.0, first_day.1, first_day.2) else panic("valid")
      details.ends.date = time.Date.of(9999, 12, 31) else panic("valid")
      _ = staff.send(Server.closures.add(details))
    }

    set_week(staff, lift, :always_open)
    cinema_walk_at("09:00", tab => expect signs(tab) == [lift] and tab.count(css(".deadline")) == 0)
    gallery_walk_at(
      "03-01T09:00",
      tab => expect tab.has_text(css(".reason"), "ask the mall's staff"),
    )
    expect staff.open_tab("/closures").count(css("tbody tr")) == 2
  })
}

test "a closure follows the mall's clocks into another time zone" {
  play(() => {
    staff = open_sample()
    _ = plan(staff, [gallery], "17:00", "19:00")
    gallery_walk_at("03-01T09:00", tab => {
      expect signs(tab) == [gallery]
      set_zone(staff, "Asia/Tokyo")  // It's 18:00 there.
      expect becomes_true(3s, () => has_route_next(tab, "at 19:00"))
    })
  })
}

test "the staff's map and table tell a closure from closed hours, and from shutting by hand" {
  play(() => {
    staff = open_sample()
    _ = plan(staff, [lift, gallery], "08:00", "16:00")
    _ = plan(staff, [garden], "09:30", "16:00")
    shut(staff, gallery)
    tab = staff.open_tab("/map")
    for (status, passage) in [
      ("closure", "Lift Lobby to Cinema Foyer"),
      ("closed", "West Arcade to Lantern Alley"),
      ("shut", "Clock Hall to East Gallery"),
    ] {
      expect tab.attribute(css(".passage.{status} a"), "aria-label") == passage
    }

    tab.click("Passages")
    expect tab.texts(css("tbody .status")).filter(it => it != "Open")
      == ["Shut by staff", "Under a closure", "Closed now"]
    tab.click("Reopen")
    expect tab.texts(css("tbody .status")).count(it => it == "Under a closure") == 2
  })
}

test "if the clocks repeat or skip a closure's times, it lasts as long as it could" {
  (starts, ends, from, until) = each(
    ("11-07T01:15", "11-07T01:45", "2027-11-07T05:15", "2027-11-07T06:45"),
    ("03-14T02:15", "03-14T02:45", "2027-03-14T06:15", "2027-03-14T07:45"),
  )
  var db = State {}
  close(edit db, ["arcade"], wall(starts), wall(ends))
  before = MallClock("America/Toronto", utc(from) - 1h)
  planned = Calendar(db, before)
  expect planned.closing("arcade", :always_open, before) == utc(from)
  for minute in 0..90 {
    during = MallClock { ..before, now: utc(from) + 1m * minute }
    expect planned.closing("arcade", :always_open, during) == during.now
    expect planned.opening("arcade", :always_open, during) == utc(until)
  }

  expect planned.closing("arcade", :always_open, MallClock { ..before, now: utc(until) }) is none
}
