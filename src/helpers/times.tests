// Times of day and dates, as scenes write them. A scene starts on Monday 1 March 2027, at 09:00.
import time
import zone { LocalTime }
import server/scenarios { wait }
import ../../share/hours { clock, ms_between }
import ../mall_clock { utc }
import ../state { DateAndMinute }

// Waits until the clocks in a mall that's on UTC next show this time.
pub fn wait_until_time(of_day: Str) {
  wait(Duration.from_ms(ms_between(time.time_of_day(Clock.now()), clock(of_day))))
}

// Waits until a moment of 2027 such as "03-06T17:30", unless the scene is already in that minute.
pub fn wait_until_date(date_and_time: Str) {
  moment = utc("2027-{date_and_time}")
  expect Clock.now() < moment + 1m
  if Clock.now() < moment { wait(moment - Clock.now()) }
}

// Reads "14:00" as on 1 March 2027, and also "03-08T12:00".
pub fn wall(text: Str) -> DateAndMinute {
  full = if text.has('T') { "2027-{text}" } else { "2027-03-01T{text}" }
  DateAndMinute.of(LocalTime.read(full) else panic("not a time")) else panic("not a whole minute")
}
