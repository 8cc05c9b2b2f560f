import time { TimeOfDay }
import zone { LocalTime }
import server/private_rows { Private }
import ../share/hours { Day, Days, Hours, Week, daily, day, week_of }
import ./helpers/as_visitor { any_way }
import ./mall_clock { utc }
import ./state { Closure, DateAndMinute, End, PassageIds }

fn join(
  edit db: State,
  first: Str,
  second: Str,
  minutes: Minutes,
  hours: Week = :always_open,
) -> Text {
  id = "{db.passages.size()}"
  passage = Passage {
    first: End { junction_id: first, sign: "{id} from {first}" },
    second: End { junction_id: second, sign: "{id} from {second}" },
    minutes,
    has_stairs: false,
    hours,
  }

  db.passages.insert(id, passage)
  id
}

pub fn close(edit db: State, passage_ids: PassageIds, starts: DateAndMinute, ends: DateAndMinute) {
  closure = Closure { passage_ids, starts, ends, reason: Private("staff", "Works") }
  db.closures.insert("{db.closures.size()}", closure)
}

fn clock_at(of_day: Str) -> MallClock { MallClock("UTC", utc("2027-03-01T{of_day}")) }

// It's 3 minutes from a to b, until 23:00, and then 5 to c, until 22:00.
fn corridor() -> State {
  var db = State {}
  _ = join(edit db, "a", "b", 3, hours: daily("05:00", "23:00"))
  _ = join(edit db, "c", "b", 5, hours: daily("07:30", "22:00"))
  db
}

test "extra time is half as long again, and counts toward closing times" {
  slow = Needs { ..any_way, has_extra_time: true }
  expect routes_from(corridor(), "a", slow, clock_at("21:46"))["c"].minutes == 5 + 8
  expect not routes_from(corridor(), "a", slow, clock_at("21:47")).has("c")
  expect routes_from(corridor(), "a", any_way, clock_at("21:47"))["c"].minutes == 8
}

test "the time to spare is that of the tightest passage" {
  clock = clock_at("21:40")
  routes = routes_from(corridor(), "a", any_way, clock)
  expect time_to_spare(routes["c"].legs, clock.now) == 12m
  expect time_to_spare(routes["b"].legs, clock.now) == 77m
  expect time_to_spare(routes["a"].legs, clock.now) is none
}

test "the next chance is when the whole route is open" {
  expect next_chance(corridor(), "a", "c", any_way, clock_at("23:30")) == utc("2027-03-02T07:30")
  expect next_chance(corridor(), "a", "b", any_way, clock_at("04:00")) == utc("2027-03-01T05:00")
  expect next_chance(corridor(), "a", "island", any_way, clock_at("04:00")) is none
}

test "the next chance is right on the nights that the clocks change" {
  var db = State {}
  _ = join(edit db, "a", "b", 3, hours: daily("02:30", "22:00"))
  _ = join(edit db, "a", "c", 3, hours: daily("07:00", "07:10"))

  // It's 01:50 in Toronto, and in ten minutes it will be 03:00.
  spring = MallClock("America/Toronto", utc("2027-03-14T06:50"))
  expect next_chance(db, "a", "b", any_way, spring) == utc("2027-03-14T07:00")

  // It's 07:08, and there are nearly 25 hours until the clocks next show 07:00.
  autumn = MallClock("America/Toronto", utc("2027-11-06T11:08"))
  expect next_chance(db, "a", "c", any_way, autumn) == utc("2027-11-07T12:00")
}

test "the next chance may be nearly a week away, though the clocks change meanwhile" {
  var db = State {}
  _ = join(edit db, "a", "b", 3, hours: week_of(:closed, day("07:00", "07:10"), :closed))

  // It's 07:08 on Saturday in Toronto, and there are over 168 hours until it's 07:00 on the next.
  autumn = MallClock("America/Toronto", utc("2027-11-06T11:08"))
  expect next_chance(db, "a", "b", any_way, autumn) == utc("2027-11-13T12:00")
}

test "she isn't cut off if another way opens by the moment that the first stops serving" {
  (opens, cut_off) = each(("22:57", "2027-03-02T03:51"), ("22:57:01", "2027-03-01T22:57"))
  var db = corridor()
  _ = join(edit db, "a", "b", 9, hours: daily(opens, "04:00"))
  expect first_cut_off(db, "a", ["b"], any_way, clock_at("22:30"), clock_at("23:30").now)
    == utc(cut_off)
}

test "she's cut off by a closing time that the clocks skip" {
  var db = State {}
  _ = join(edit db, "a", "b", 3, hours: daily("05:00", "02:45"))
  _ = join(edit db, "a", "c", 3, hours: daily("05:00", "03:10"))

  // It's 01:30 in Toronto, and in half an hour it will be 03:00.
  spring = MallClock("America/Toronto", utc("2027-03-14T06:30"))
  expect first_cut_off(db, "a", ["b"], any_way, spring, spring.now + 1h) == spring.now + 12m
  expect first_cut_off(db, "a", ["c"], any_way, spring, spring.now + 1h) == spring.now + 37m
}

// ## Against a plain model, which tries every walk and looks at the clock each minute

pub type Spot = Int where 0 <= it <= 4
pub type Short = Int where 1 <= it <= 6

// Times are in minutes after 23:50 on a Monday, so that they fall on both sides of midnight.
pub type Soon = Int where 0 <= it <= 30
pub type DaysOn = Int where 0 <= it <= 8

pub const whole_day = 24 * 60

pub type DrawnDay = usual | closed | all_day | between(Soon, Soon)

pub data Drawn {
  ends: (Spot, Spot),
  minutes: Short,
  has_stairs: Bool,
  is_shut: Bool,
  open: (Soon, Soon)?,
  days: [DrawnDay; 7]? = none,
  closure: (Soon, Soon)? = none,
  long_closure: [(DaysOn, Soon); 2]? = none,
}

fn Drawn.day(self, weekday: Int) -> DrawnDay {
  if @days is some(days) and days[weekday] is not :usual { return days[weekday] }
  if @open is some((opens, closes)) { :between(opens, closes) } else { :all_day }
}

// The minutes at which each of its closures starts and ends.
pub fn Drawn.closures(self) -> List<(Int, Int)> {
  var found = List<(Int, Int)>()
  if @closure is some((starts, ends)) { found.push((starts, ends)) }
  if @long_closure is some([starts, ends]) {
    found.push((starts.0 * whole_day + starts.1, ends.0 * whole_day + ends.1))
  }

  found.filter(((starts, ends)) => starts < ends)
}

// Whether the hours of that day include this minute. Monday is day 0.
fn Drawn.is_in_hours_of(self, date: Int, minute: Int) -> Bool {
  since_midnight = minute - 10 + (1 - date) * whole_day
  :between(opens, closes) = @day(date.floor_mod(7))
    else return @day(date.floor_mod(7)) is :all_day and 0 <= since_midnight < whole_day
  0 <= since_midnight - (opens - 10).floor_mod(whole_day) < (closes - opens).floor_mod(whole_day)
}

pub fn is_open_throughout(drawn: Drawn, first_minute: Int, last_minute: Int) -> Bool {
  for minute in first_minute..=last_minute {
    today = (minute - 10).floor_div(whole_day) + 1
    if not (drawn.is_in_hours_of(today, minute) or drawn.is_in_hours_of(today - 1, minute)) {
      return false
    }
  }

  not drawn.closures().any(((starts, ends)) => starts <= last_minute and ends > first_minute)
}

// The earliest minute at which she can be at `goal`, having set off at `left` and not retraced
// her steps.
fn earliest(mall: [Drawn], path: [Int], goal: Int, needs: Needs, left: Int, now: Int) -> Int? {
  here = path[path.size - 1]
  if here == goal { return now }
  var arrivals = List<Int>()
  for drawn in mall {
    (first, second) = drawn.ends
    there = if first == here { second } else if second == here { first } else { continue }
    if path.has(there) or drawn.is_shut or (needs.is_step_free and drawn.has_stairs) { continue }
    through =
      now + drawn.minutes + (if needs.has_extra_time { drawn.minutes.ceil_div(2) } else { 0 })
    if not is_open_throughout(drawn, left, through) { continue }
    if earliest(mall, path + [Int(there)], goal, needs, left, through) is some(at) {
      arrivals.push(at)
    }
  }

  arrivals.min()
}

fn wall_at(moment: Moment) -> DateAndMinute {
  wall = LocalTime { date: time.date(moment), time: time.time_of_day(moment) }
  DateAndMinute.of(wall) else panic("it's a whole minute")
}

fn Drawn.saved_day(self, weekday: Int, base: Moment) -> Day {
  match @day(weekday) {
    :between(opens, closes) => :open(Hours {
      opens: time.time_of_day(base + 1m * opens),
      closes: time.time_of_day(base + 1m * closes),
    })
    :closed => :closed
    else => :all_day
  }
}

fn Drawn.week(self, base: Moment) -> Week {
  if @days is none {
    return if @saved_day(0, base) is :open(daily) { :every_day(daily) } else { :always_open }
  }

  :by_day(Days {
    monday: @saved_day(0, base),
    tuesday: @saved_day(1, base),
    wednesday: @saved_day(2, base),
    thursday: @saved_day(3, base),
    friday: @saved_day(4, base),
    saturday: @saved_day(5, base),
    sunday: @saved_day(6, base),
  })
}

pub fn saved(mall: [Drawn], base: Moment) -> State {
  var db = State {}
  for drawn in mall {
    (first, second) = drawn.ends
    if first == second { continue }
    id = join(edit db, "{first}", "{second}", drawn.minutes, hours: drawn.week(base))
    for (starts, ends) in drawn.closures() {
      close(edit db, [id], wall_at(base + 1m * starts), wall_at(base + 1m * ends))
    }

    _ = db.passages.update(id, passage => {
      passage.has_stairs = drawn.has_stairs
      passage.is_shut = drawn.is_shut
    })
  }

  db
}

test "routes take as long as the model's quickest walks" (
  mall: [Drawn; 10],
  needs: Needs,
  left: Soon,
) {
  base = utc("2027-03-01T23:50")
  routes = routes_from(saved(mall, base), "0", needs, MallClock("UTC", base + 1m * left))
  for goal in 0..=4 {
    expect routes.get("{goal}").map(it => left + it.minutes)
      == earliest(mall, [0], goal, needs, left, left)
  }
}

test "she's cut off at the first minute when the model has no walk to any goal" (
  mall: [Drawn; 10],
  goals: [Spot; 2],
  needs: Needs,
  left: Soon,
  patience: Soon,
) {
  base = utc("2027-03-01T23:50")
  (db, clock) = (saved(mall, base), MallClock("UTC", base + 1m * left))
  for start in 0..=4 {
    expected = List.filled_by(patience + 1, i => left + i).first_where(minute => {
      goals.all(goal => earliest(mall, [start], goal, needs, minute, minute) is none)
    })

    until = clock.now + 1m * patience
    found = first_cut_off(db, "{start}", goals.map(it => "{it}"), needs, clock, until)
    if expected is some(minute) {
      expect found == base + 1m * minute
    } else {
      expect found is not some(first) or first > until
    }
  }
}

test "a mall of 900 junctions is crossed from either corner" {
  var db = State {}
  for row in 0..30 {
    for column in 0..30 {
      if row < 29 { _ = join(edit db, "{row},{column}", "{row + 1},{column}", 2) }
      if column < 29 { _ = join(edit db, "{row},{column}", "{row},{column + 1}", 1) }
    }
  }

  (start, goal) = each(("0,0", "29,29"), ("29,29", "0,0"))
  expect routes_from(db, start, any_way, clock_at("12:00"))[goal].minutes == 87
}
