import ../share/hours { open_between }

pub fn utc(text: Str) -> Moment { time.parse("{text}:00Z") else panic("not a moment") }

test "closing and opening times go by the mall's zone" {
  tokyo = MallClock("Asia/Tokyo", utc("2027-03-01T12:30"))  // It's 21:30 there.
  expect tokyo.closing(open_between("06:00", "22:00")) == utc("2027-03-01T13:00")
  expect tokyo.closing(open_between("06:00", "00:30")) == utc("2027-03-01T15:30")
  expect tokyo.closing(open_between("06:00", "21:00")) == tokyo.now
  expect tokyo.opening(open_between("06:00", "21:00")) == utc("2027-03-01T21:00")
}

test "when the clocks go forward, a closing time comes an hour sooner" {
  // It's 01:50 in Toronto, and in ten minutes it will be 03:00.
  toronto = MallClock("America/Toronto", utc("2027-03-14T06:50"))
  expect toronto.closing(open_between("06:00", "03:05")) == utc("2027-03-14T07:05")
  expect toronto.closing(open_between("06:00", "02:30")) <= toronto.now
}

test "when the clocks go back, a passage closes the first time that they show its closing time" {
  // These are both 01:10 in Toronto.
  before = MallClock("America/Toronto", utc("2027-11-07T05:10"))
  after = MallClock("America/Toronto", utc("2027-11-07T06:10"))
  late = open_between("06:00", "01:30")
  expect before.closing(late) == utc("2027-11-07T05:30")
  expect after.closing(late) <= after.now
  expect before.closing(open_between("06:00", "02:30")) == utc("2027-11-07T07:30")
}
