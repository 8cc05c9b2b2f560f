pub fn clock(text: Str) -> TimeOfDay { TimeOfDay.parse(text) else panic("not a time") }

pub fn open_between(opens: Str, closes: Str) -> Hours {
  Hours { opens: clock(opens), closes: clock(closes) }
}

pub fn daily(opens: Str, closes: Str) -> Week { :every_day(open_between(opens, closes)) }

pub fn day(opens: Str, closes: Str) -> Day { :open(open_between(opens, closes)) }

// A week whose five weekdays are alike.
pub fn week_of(weekdays: Day, saturday: Day, sunday: Day) -> Week {
  :by_day(Days { ..Days.all_alike(weekdays), saturday, sunday })
}

// 1 March 2027 is a Monday.
fn march(date: Int, of_day: Str) -> Int {
  (time.Date.of(2027, 3, date) else panic("not a date")).at(clock(of_day)).ms()
}

test "a passage is open from its opening time until just before its closing time" {
  week = daily("06:00", "22:00")
  expect week.next_closing(march(1, each("06:00", "21:59:59"))) == march(1, "22:00")
  closed = march(1, each("22:00", "23:59", "00:00", "05:59:59"))
  expect week.next_closing(closed) == closed
}

test "hours may run past midnight" {
  late = daily("05:00", "00:30")
  expect late.next_closing(each(march(1, "23:50"), march(2, "00:10"))) == march(2, "00:30")
  closed = march(2, each("00:30", "04:59"))
  expect late.next_closing(closed) == closed
}

test "each weekday goes by its own hours" {
  week = Week.by_day(Days {
    monday: day("01:00", "11:00"),
    tuesday: day("02:00", "12:00"),
    wednesday: day("03:00", "13:00"),
    thursday: day("04:00", "14:00"),
    friday: day("05:00", "15:00"),
    saturday: day("06:00", "16:00"),
    sunday: day("07:00", "17:00"),
  })

  date = each(1..=7)
  expect week.next_opening(march(date, "00:00")) == march(date, "0{date}:00")
  expect week.next_closing(march(date, "10:00")) == march(date, "1{date}:00")
}

test "hours past midnight belong to the day on which they open" {
  week = week_of(day("05:00", "00:30"), day("05:00", "00:30"), :closed)
  expect week.next_closing(march(7, "00:10")) == march(7, "00:30")
  expect week.next_closing(march(8, "00:10")) == march(8, "00:10")
  expect week.next_opening(march(6, "05:00")) == march(8, "05:00")
}

test "hours that touch or overlap run together" {
  week = week_of(day("05:00", "00:30"), :all_day, day("00:00", "02:00"))
  expect week.next_closing(march(5, "05:00")) == march(7, "02:00")

  inside = week_of(:closed, day("20:00", "06:00"), day("01:00", "02:00"))
  expect inside.next_closing(march(7, "01:30")) == march(7, "06:00")

  unbroken = week_of(:all_day, day("00:00", "23:00"), :all_day)
  expect unbroken.next_closing(march(7, "00:00")) == march(13, "23:00")
  expect week_of(:all_day, :all_day, :all_day).next_closing(march(3, "12:00")) is none
}
