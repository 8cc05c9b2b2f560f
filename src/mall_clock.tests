import ../share/hours { Hours, daily, day, week_of }

pub fn utc(text: Str) -> Moment { time.parse("{text}:00Z") else panic("not a moment") }

test "closing and opening times go by the mall's zone" {
  tokyo = MallClock("Asia/Tokyo", utc("2027-03-01T12:30"))  // It's 21:30 there.
  expect tokyo.closing(daily("06:00", "22:00")) == utc("2027-03-01T13:00")
  expect tokyo.closing(daily("06:00", "00:30")) == utc("2027-03-01T15:30")
  expect tokyo.closing(daily("06:00", "21:00")) == tokyo.now
  expect tokyo.opening(daily("06:00", "21:00")) == utc("2027-03-01T21:00")
}

test "when the clocks go forward, a closing time comes an hour sooner" {
  // It's 01:50 in Toronto, and in ten minutes it will be 03:00.
  toronto = MallClock("America/Toronto", utc("2027-03-14T06:50"))
  expect toronto.closing(daily("06:00", "03:05")) == utc("2027-03-14T07:05")
  expect toronto.closing(daily("06:00", "02:30")) == toronto.now
}

test "when the clocks go back, a passage closes the first time that they show its closing time" {
  // These are both 01:10 in Toronto.
  before = MallClock("America/Toronto", utc("2027-11-07T05:10"))
  after = MallClock("America/Toronto", utc("2027-11-07T06:10"))
  late = daily("06:00", "01:30")
  expect before.closing(late) == utc("2027-11-07T05:30")
  expect after.closing(late) == after.now
  expect before.closing(daily("06:00", "02:30")) == utc("2027-11-07T07:30")
}

test "a passage that opens in the repeated hour closes again as the clocks go back" {
  // It's 01:50 in Toronto, and in ten minutes it will be 01:00.
  toronto = MallClock("America/Toronto", utc("2027-11-07T05:50"))
  expect toronto.closing(daily("01:30", "22:00")) == utc("2027-11-07T06:00")
}

test "the weekday is the one in the mall" {
  tokyo = MallClock("Asia/Tokyo", utc("2027-03-06T16:00"))  // It's 01:00 on Sunday there.
  expect tokyo.closing(week_of(:closed, :all_day, :closed)) == tokyo.now
  expect tokyo.closing(week_of(:closed, :closed, :all_day)) == utc("2027-03-07T15:00")
}

test "hours that touch at a time which the clocks skip or repeat have no closing there" {
  (now, joint, closing) = each(
    ("2027-03-14T04:00", "02:30", "2027-03-14T13:00"),
    ("2027-11-07T03:00", "01:30", "2027-11-07T14:00"),
  )
  week = week_of(:closed, day("10:00", joint), day(joint, "09:00"))
  expect MallClock("America/Toronto", utc(now)).closing(week) == utc(closing)
}

// ## Against a plain model, around each change of the clocks anywhere in the world

const whole_day = 24 * 60
const reach = 180  // How many minutes before and after a change are tried.

// `before` and `after` are the minutes by which the zone is ahead of UTC.
data Change { time_zone: Zone, at: Moment, before: Int, after: Int }

// Zones that change at the same moment and in the same way are only listed once.
fn changes_in_a_year() -> List<Change> {
  var changes = Map<(Moment, Int, Int), Change>()
  for name in tzdata.names() {
    time_zone = tzdata.load(name) else panic("it's listed")
    var since = utc("2027-01-01T00:00")
    while time_zone.next_change(since) is some(at) and at < utc("2028-01-01T00:00") {
      before = time_zone.offset_at(since).seconds / 60
      after = time_zone.offset_at(at).seconds / 60
      changes[(at, before, after)] = Change { time_zone, at, before, after }
      since = at
    }
  }

  changes.values()
}

// `minute` counts from the change. The hours count from what the old clocks show as they change.
fn Change.is_open(self, opens: Int, closes: Int, minute: Int) -> Bool {
  shift = @after - @before
  shown = if minute < 0 { minute } else { minute + shift }
  is_in_hours = (shown - opens).floor_mod(whole_day) < (closes - opens).floor_mod(whole_day)
  closed_by_new_clocks = minute < 0 and 0 <= closes <= minute + shift
  closed_by_old_clocks = minute >= 0 and shown < closes < 0
  is_in_hours and not closed_by_new_clocks and not closed_by_old_clocks
}

fn Change.hours(self, opens: Int, closes: Int) -> Week {
  shown = time.time_of_day(@at + 1m * @before)
  :every_day(Hours { opens: shown.plus(1m * opens), closes: shown.plus(1m * closes) })
}

// Times that a change skips or repeats, those at its edges, and those well clear of it.
const near_a_change = [-600, -120, -60, -45, -30, -15, 0, 15, 30, 45, 60, 120, 600]

test "in every zone, a passage closes when the model says, whenever that's asked" {
  set_time_limit(2m)
  changes = changes_in_a_year()
  expect changes.any(it => it.after - it.before == 30)    // Lord Howe Island
  expect changes.any(it => it.after - it.before == -120)  // Troll

  for change in changes {
    for opens in near_a_change {
      for closes in near_a_change { check_closing(change, opens, closes) }
    }
  }
}

fn check_closing(change: Change, opens: Int, closes: Int) {
  open = change.hours(opens, closes)
  var closed_at = reach
  while change.is_open(opens, closes, closed_at) { closed_at += 15 }

  for step in 0..=2 * reach / 15 {
    minute = reach - 15 * step
    if not change.is_open(opens, closes, minute) { closed_at = minute }
    clock = MallClock { time_zone: change.time_zone, now: change.at + 1m * minute }
    expect clock.closing(open) == change.at + 1m * closed_at
  }
}

// ## The parts of a span that stand for it

// Each way in which these are open and closed together, at some moment of the spans.
fn combinations(clock: MallClock, weeks: [Week], spans: [Span]) -> List<List<Bool>> {
  var found = Set<List<Bool>>()
  for span in spans {
    var now = span.from
    while now < span.until {
      _ = found.add(weeks.map(week => MallClock { ..clock, now }.closing(week) != now))
      now += 15m
    }
  }

  found.keys().sorted()
}

type Quarter = Int where 0 <= it <= 16  // of an hour after midnight, when the clocks may change
type QuartersOn = Int where 0 <= it <= 50_000

fn night_hours(opens: Quarter, closes: Quarter, is_on_sundays_only: Bool) -> Week {
  midnight = time.time_of_day(Moment.epoch())
  hours = Hours { opens: midnight.plus(15m * opens), closes: midnight.plus(15m * closes) }
  if is_on_sundays_only { week_of(:all_day, :all_day, :open(hours)) } else { :every_day(hours) }
}

test "whatever is open together in a span is so in its typical parts, as the clocks change too" (
  drawn: [(Quarter, Quarter, Bool); 4],
  ends: [QuartersOn; 2],
  zone_index: u8,
) {
  set_time_limit(2m)
  zones = ["UTC", "America/Toronto", "Australia/Lord_Howe", "Antarctica/Troll", "Africa/Casablanca"]
  clock = MallClock(zones[zone_index % zones.size], utc("2027-03-01T00:00"))
  weeks = drawn.map(((opens, closes, on_sundays)) => night_hours(opens, closes, on_sundays))
  span = Span {
    from: clock.now + 15m * min(ends[0], ends[1]),
    until: clock.now + 15m * max(ends[0], ends[1]),
  }

  expect combinations(clock, weeks, clock.typical_parts(span)) == combinations(clock, weeks, [span])
}
