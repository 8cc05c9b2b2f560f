// When a passage is open, as the mall's clocks show it.
import time { TimeOfDay }

pub const ms_in_a_day = 86_400_000

// They're the same every day. If `closes` is the earlier of the two, it's after midnight.
pub data Hours { opens: TimeOfDay, closes: TimeOfDay }

// How many milliseconds the clock has to advance from `now` for the passage to be closed.
pub fn Hours.ms_left(self, now: TimeOfDay) -> Int {
  spec start = now.ms_since_midnight()
  claim 0 <= result < ms_in_a_day
  claim every ms in 0..result { is_open(self, start + ms) }
  claim not is_open(self, start + result)

  since_opening = ms_between(@opens, now)
  max(0, ms_between(@opens, @closes) - since_opening)
}

// `ms` counts from today's midnight, and may be in tomorrow.
pub spec fn is_open(hours: Hours, ms: Int) -> Bool {
  (opens, closes) = (hours.opens.ms_since_midnight(), hours.closes.ms_since_midnight())
  clock = if ms < ms_in_a_day { ms } else { ms - ms_in_a_day }
  if opens <= closes { opens <= clock < closes } else { clock >= opens or clock < closes }
}

// How far the clock has to advance from one time to show the other.
pub fn ms_between(earlier: TimeOfDay, later: TimeOfDay) -> Int {
  difference = later.ms_since_midnight() - earlier.ms_since_midnight()
  if difference < 0 { difference + ms_in_a_day } else { difference }
}

// Signs in the mall use the 24-hour clock, so the app does too.
pub fn clock_text(at: TimeOfDay) -> Text { "{at.hour.zero_pad(2)}:{at.minute.zero_pad(2)}" }

pub fn Hours.label(self) -> Text { "{clock_text(@opens)}–{clock_text(@closes)}" }
