// Staff give passages in the sample mall different hours on each day, and a visitor is guided by
// them. Each time was worked out by hand. A scene starts on Monday 1 March 2027.
import test_tabs { BrowserTab, css }
import server/scenarios { TestClient }
import ../share/hours { daily, day, week_of }
import ../share/time_text { weekday_names }
import ./helpers/as_staff { set_week, set_zone }
import ./helpers/as_visitor { ask_at, gallery_walk_at }
import ./helpers/her_screen { has_route_next, headlines, leave_before, set_off_before, signs }
import ./helpers/sample_mall { open_sample, passage_signed }
import ./helpers/times { wait_until_date }
import ./main { play }

with scenarios, test_tabs

fn open_panel(staff: TestClient, sign: Str) -> BrowserTab {
  staff.open_tab("/map/passages/{passage_signed(staff, sign).id}")
}

const gallery_hours = day("07:00", "21:00")
const station_hours = day("05:00", "00:30")

test "staff change one day of a passage's week, and the others keep their hours" {
  play(() => {
    staff = open_sample()
    tab = open_panel(staff, "East Gallery")
    tab.click("Different by day")
    tab.type("Sunday opens at", "10:00")
    tab.type("Sunday closes at", "10:00")
    tab.click("Save")
    expect tab.texts(css(".day .field-error")) == ["It can't open and close at the same time."]
    expect tab.is_focused("Sunday closes at")

    tab.type("Sunday closes at", "18:00")
    tab.type("Saturday", "Open all day")
    tab.click("Save")
    expect passage_signed(staff, "East Gallery").details.hours
      == week_of(gallery_hours, :all_day, day("10:00", "18:00"))

    tab.reload()
    expect tab.value("Monday opens at") == "07:00" and tab.value("Sunday closes at") == "18:00"
    tab.click("Passages")
    expect ["Mon–Fri 07:00–21:00", "Sat all day", "Sun 10:00–18:00"].all(it => tab.is_visible(it))
  })
}

test "a week of seven closed days is refused" {
  play(() => {
    staff = open_sample()
    tab = open_panel(staff, "East Gallery")
    tab.click("Different by day")
    for name in weekday_names { tab.type(name, "Closed") }
    tab.click("Save")
    expect tab.texts(css(".field-error")) == ["Open it on at least one day, or shut it instead."]
    expect passage_signed(staff, "East Gallery").details.hours == daily("07:00", "21:00")
  })
}

test "the staff's map goes by the weekday" {
  play(() => {
    staff = open_sample()
    set_week(staff, "East Gallery", week_of(:closed, gallery_hours, gallery_hours))
    for (when, status) in [("03-01T09:00", "Closed now"), ("03-06T09:00", "Open")] {
      wait_until_date(when)
      tab = open_panel(staff, "East Gallery")
      expect tab.texts(css("aside .status")) == [status]
      tab.close()
    }
  })
}

fn station_walk_at(date_and_time: Str, look: fn(BrowserTab)) {
  ask_at(date_and_time, "Information Desk", "Central Station", look)
}

test "she's warned of an early closing on Sunday, and not on Saturday" {
  play(() => {
    set_week(
      open_sample(),
      "East Gallery",
      week_of(gallery_hours, gallery_hours, day("10:00", "18:00")),
    )
    gallery_walk_at("03-06T17:30", tab => {
      expect signs(tab) == ["East Gallery"] and headlines(tab).is_empty()
    })

    gallery_walk_at("03-06T21:00", tab => expect has_route_next(tab, "tomorrow at 10:00"))
    gallery_walk_at("03-07T17:30", tab => {
      expect signs(tab) == ["East Gallery"] and headlines(tab) == [leave_before("17:57")]
    })

    gallery_walk_at("03-07T17:57", tab => expect has_route_next(tab, "tomorrow at 07:00"))
  })
}

test "if her next route is after tomorrow, she's told its date" {
  play(() => {
    set_week(open_sample(), "East Gallery", week_of(gallery_hours, gallery_hours, :closed))
    gallery_walk_at("03-06T21:00", tab => {
      expect has_route_next(tab, "on Monday 8 March at 07:00")
    })
  })
}

test "today and tomorrow go by the mall's date" {
  play(() => {
    set_zone(open_sample(), "Asia/Tokyo")
    gallery_walk_at("03-01T14:59", tab => expect has_route_next(tab, "tomorrow at 07:00"))
    gallery_walk_at("03-01T15:00", tab => expect has_route_next(tab, "at 07:00"))
  })
}

test "Saturday's hours run into a Sunday that's closed, and Sunday has none to run into Monday" {
  play(() => {
    set_week(open_sample(), "Shops & Clock Hall", week_of(station_hours, station_hours, :closed))
    station_walk_at("03-07T00:10", tab => {
      expect signs(tab) == ["Trains"] and tab.is_visible(set_off_before("00:27"))
    })

    station_walk_at("03-08T00:10", tab => expect has_route_next(tab, "at 05:00"))
  })
}

test "she's led through hours that touch or overlap, with no closing between" {
  play(() => {
    week = week_of(station_hours, :all_day, day("00:00", "02:00"))
    set_week(open_sample(), "Shops & Clock Hall", week)
    for late in ["03-06T00:29", "03-06T23:59"] {
      station_walk_at(late, tab => {
        expect signs(tab) == ["Trains"] and tab.count(css(".deadline")) == 0
      })
    }

    station_walk_at("03-07T01:30", tab => {
      expect signs(tab) == ["Trains"] and tab.is_visible(set_off_before("01:57"))
    })
  })
}
