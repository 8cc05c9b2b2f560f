// A week of opening hours as the mall's clocks show them, and the arithmetic of when it next opens
// or closes. src/calendar.stet adds closures, and time_text.stet has the wording.
import time { TimeOfDay }

pub const ms_in_a_day = 86_400_000
pub const ms_in_a_week = 7 * ms_in_a_day

// If `closes` is the earlier of the two, it's after midnight.
pub data Hours { opens: TimeOfDay, closes: TimeOfDay }

// How far the clock has to advance from one time to show the other.
pub fn ms_between(earlier: TimeOfDay, later: TimeOfDay) -> Int {
  difference = later.ms_since_midnight() - earlier.ms_since_midnight()
  if difference < 0 { difference + ms_in_a_day } else { difference }
}

// ## A week

pub type Day = closed | all_day | open(Hours)

pub data Days {
  monday: Day,
  tuesday: Day,
  wednesday: Day,
  thursday: Day,
  friday: Day,
  saturday: Day,
  sunday: Day,
}

pub type Week = always_open | every_day(Hours) | by_day(Days)

pub fn Days.all_alike(day: Day) -> Days {
  Days {
    monday: day,
    tuesday: day,
    wednesday: day,
    thursday: day,
    friday: day,
    saturday: day,
    sunday: day,
  }
}

pub fn Days.in_order(self) -> [Day; 7] {
  [@monday, @tuesday, @wednesday, @thursday, @friday, @saturday, @sunday]
}

// ## When a week's hours are open
// The claims go by these, which call none of the code below. Each `ms` is a reading of the mall's
// clocks, counted from when they'd show the start of 1970, and each `date` counts days from then.

// Hours that run past midnight belong to the day on which they open.
pub spec fn Week.is_open(self, ms: Int) -> Bool {
  today = ms.floor_div(ms_in_a_day)
  covers(self, today, ms) or covers(self, today - 1, ms)
}

// Whether `closing` is the first reading, from `ms` on, that's outside its hours. So hours that
// touch or overlap have no closing between them.
pub spec fn Week.is_next_closing(self, closing: Int, ms: Int) -> Bool {
  closing >= ms and not @is_open(closing) and every it in ms..closing { @is_open(it) }
}

spec fn covers(week: Week, date: Int, ms: Int) -> Bool {
  clock = ms - date * ms_in_a_day
  match hours_of(week, date) {
    :closed => false
    :all_day => 0 <= clock < ms_in_a_day
    :open(hours) => {
      (opens, closes) = (hours.opens.ms_since_midnight(), hours.closes.ms_since_midnight())
      opens <= clock < (if opens <= closes { closes } else { closes + ms_in_a_day })
    }
  }
}

// 1970 began on a Thursday.
spec fn hours_of(week: Week, date: Int) -> Day {
  match week {
    :always_open => :all_day
    :every_day(hours) => :open(hours)
    :by_day(days) => match date.floor_mod(7) {
      0 => days.thursday
      1 => days.friday
      2 => days.saturday
      3 => days.sunday
      4 => days.monday
      5 => days.tuesday
      else => days.wednesday
    }
  }
}

// ## Working it out

// The first reading, from `ms` on, at which it's closed. It's none if it never will be.
pub fn Week.next_closing(self, ms: Int) -> Int? {
  claim if result is some(closing) { @is_next_closing(closing, ms) }
  claim if result is none {
    every it: Int { @is_open(it) }
  }

  var until = ms
  while until < ms + ms_in_a_week {
    invariant until >= ms and every it in ms..until { @is_open(it) }

    today = until.floor_div(ms_in_a_day)
    until = @closes_after(today, until) else @closes_after(today - 1, until) else return until
  }

  prove every it: Int { @is_open(it) } by {
    repeats(self, it, ms + (it - ms).floor_mod(ms_in_a_week))
  }

  none
}

// When that date's hours end, if they include `ms`.
fn Week.closes_after(self, date: Int, ms: Int) -> Int? {
  claim (result is none) == not covers(self, date, ms)
  claim if result is some(end) {
    end > ms and every it in ms..end { @is_open(it) }
  }

  (opens, closes) = try @stretch_on(date)
  if opens <= ms < closes { closes } else { none }
}

// The first reading after `ms` at which some day's hours begin, or else one that's a week away.
pub fn Week.next_opening(self, ms: Int) -> Int {
  claim result > ms
  claim every earlier in ms..result {
    every later in earlier..result {
      if @is_open(later) { @is_open(earlier) }
    }
  }

  today = ms.floor_div(ms_in_a_day)
  for date in today..=today + 7 {
    invariant every earlier_date in today - 1..date { has_begun(self, earlier_date, ms) }

    if @stretch_on(date) is some((opens, _)) and opens > ms { return opens }
  }

  ms + ms_in_a_week
}

// The readings at which that date's hours begin and end.
fn Week.stretch_on(self, date: Int) -> (Int, Int)? {
  claim every ms: Int {
    covers(self, date, ms) == (result is some((opens, closes)) and opens <= ms < closes)
  }

  claim if result is some((opens, closes)) {
    opens.floor_div(ms_in_a_day) == date and closes <= opens + ms_in_a_day
  }

  prove hours_of(self, date) == @on((date + 3).floor_mod(7))
  midnight = date * ms_in_a_day
  match @on((date + 3).floor_mod(7)) {
    :closed => none
    :all_day => (midnight, midnight + ms_in_a_day)
    :open(hours) => {
      opens = midnight + hours.opens.ms_since_midnight()
      (opens, opens + ms_between(hours.opens, hours.closes))
    }
  }
}

// Monday is weekday 0.
fn Week.on(self, weekday: Int) -> Day {
  match self {
    :always_open => :all_day
    :every_day(hours) => :open(hours)
    :by_day(days) => days.in_order()[weekday]
  }
}

// ## The proof

// Whether that date's hours, if it has any, begin by `ms`.
spec fn has_begun(week: Week, date: Int, ms: Int) -> Bool {
  every later: Int {
    if later >= ms and covers(week, date, later) {
      every earlier in ms..later { covers(week, date, earlier) }
    }
  }
}

proof fn repeats(week: Week, ms: Int, other: Int) {
  require (ms - other).floor_mod(ms_in_a_week) == 0
  claim week.is_open(ms) == week.is_open(other)

  spec (today, other_day) = (ms.floor_div(ms_in_a_day), other.floor_div(ms_in_a_day))
  prove ms - today * ms_in_a_day == other - other_day * ms_in_a_day
  prove today.floor_mod(7) == other_day.floor_mod(7)
  prove (today - 1).floor_mod(7) == (other_day - 1).floor_mod(7)
}
