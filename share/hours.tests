pub fn clock(text: Str) -> TimeOfDay { TimeOfDay.parse(text) else panic("not a time") }

pub fn open_between(opens: Str, closes: Str) -> Hours {
  Hours { opens: clock(opens), closes: clock(closes) }
}

test "a passage is open from its opening time until just before its closing time" {
  day = open_between("06:00", "22:00")
  expect day.ms_left(clock("06:00")) == 16h.ms()
  expect day.ms_left(clock("21:59:59")) == 1000
  expect day.ms_left(clock(each("22:00", "23:59", "00:00", "05:59:59"))) == 0
}

test "hours may run past midnight" {
  late = open_between("05:00", "00:30")
  expect late.ms_left(clock("23:50")) == 40m.ms()
  expect late.ms_left(clock("00:10")) == 20m.ms()
  expect late.ms_left(clock(each("00:30", "04:59"))) == 0
  expect late.label() == "05:00–00:30"
}
