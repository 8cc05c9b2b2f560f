import ../share/hours { daily, day, week_of }
import ./helpers/as_visitor { any_way }
import ./helpers/drawn_mall { Drawn, Soon, Spot, is_open_throughout, join, saved_passages }
import ./mall_clock { utc }
import ./state

fn clock_at(of_day: Str) -> MallClock { MallClock("UTC", utc("2027-03-01T{of_day}")) }

// It's 3 minutes from a to b, until 23:00, and then 5 to c, until 22:00.
fn corridor() -> State {
  var db = State {}
  _ = join(edit db, "a", "b", 3, hours: daily("05:00", "23:00"))
  _ = join(edit db, "c", "b", 5, hours: daily("07:30", "22:00"))
  db
}

test "extra time is half as long again, and counts toward closing times" {
  slow = Needs { ..any_way, has_extra_time: true }
  expect routes_from(corridor(), "a", slow, clock_at("21:46"))["c"].minutes == 5 + 8
  expect not routes_from(corridor(), "a", slow, clock_at("21:47")).has("c")
  expect routes_from(corridor(), "a", any_way, clock_at("21:47"))["c"].minutes == 8
}

test "the time to spare is that of the tightest passage" {
  clock = clock_at("21:40")
  routes = routes_from(corridor(), "a", any_way, clock)
  expect time_to_spare(routes["c"].legs, clock.now) == 12m
  expect time_to_spare(routes["b"].legs, clock.now) == 77m
  expect time_to_spare(routes["a"].legs, clock.now) is none
}

test "the next chance is when the whole route is open" {
  expect next_chance(corridor(), "a", "c", any_way, clock_at("23:30")) == utc("2027-03-02T07:30")
  expect next_chance(corridor(), "a", "b", any_way, clock_at("04:00")) == utc("2027-03-01T05:00")
  expect next_chance(corridor(), "a", "island", any_way, clock_at("04:00")) is none
}

test "the next chance is right on the nights that the clocks change" {
  var db = State {}
  _ = join(edit db, "a", "b", 3, hours: daily("02:30", "22:00"))
  _ = join(edit db, "a", "c", 3, hours: daily("07:00", "07:10"))

  // It's 01:50 in Toronto, and in ten minutes it will be 03:00.
  spring = MallClock("America/Toronto", utc("2027-03-14T06:50"))
  expect next_chance(db, "a", "b", any_way, spring) == utc("2027-03-14T07:00")

  // It's 07:08, and there are nearly 25 hours until the clocks next show 07:00.
  autumn = MallClock("America/Toronto", utc("2027-11-06T11:08"))
  expect next_chance(db, "a", "c", any_way, autumn) == utc("2027-11-07T12:00")
}

test "the next chance may be nearly a week away, though the clocks change meanwhile" {
  var db = State {}
  _ = join(edit db, "a", "b", 3, hours: week_of(:closed, day("07:00", "07:10"), :closed))

  // It's 07:08 on Saturday in Toronto, and there are over 168 hours until it's 07:00 on the next.
  autumn = MallClock("America/Toronto", utc("2027-11-06T11:08"))
  expect next_chance(db, "a", "b", any_way, autumn) == utc("2027-11-13T12:00")
}

test "she isn't cut off if another way opens by the moment that the first stops serving" {
  (opens, cut_off) = each(("22:57", "2027-03-02T03:51"), ("22:57:01", "2027-03-01T22:57"))
  var db = corridor()
  _ = join(edit db, "a", "b", 9, hours: daily(opens, "04:00"))
  expect first_cut_off(db, "a", ["b"], any_way, clock_at("22:30"), clock_at("23:30").now)
    == utc(cut_off)
}

test "she's cut off by a closing time that the clocks skip" {
  var db = State {}
  _ = join(edit db, "a", "b", 3, hours: daily("05:00", "02:45"))
  _ = join(edit db, "a", "c", 3, hours: daily("05:00", "03:10"))

  // It's 01:30 in Toronto, and in half an hour it will be 03:00.
  spring = MallClock("America/Toronto", utc("2027-03-14T06:30"))
  expect first_cut_off(db, "a", ["b"], any_way, spring, spring.now + 1h) == spring.now + 12m
  expect first_cut_off(db, "a", ["c"], any_way, spring, spring.now + 1h) == spring.now + 37m
}

// ## Against a plain model, which tries every walk and looks at the clock each minute

// The earliest minute at which she can be at `goal`, having set off at `left` and not retraced
// her steps.
fn earliest(mall: [Drawn], path: [Int], goal: Int, needs: Needs, left: Int, now: Int) -> Int? {
  here = path[path.size - 1]
  if here == goal { return now }
  var arrivals = List<Int>()
  for drawn in mall {
    (first, second) = drawn.ends
    there = if first == here { second } else if second == here { first } else { continue }
    if path.has(there) or drawn.is_shut or (needs.is_step_free and drawn.has_stairs) { continue }
    through =
      now + drawn.minutes + (if needs.has_extra_time { drawn.minutes.ceil_div(2) } else { 0 })
    if not is_open_throughout(drawn, left, through) { continue }
    if earliest(mall, path + [Int(there)], goal, needs, left, through) is some(at) {
      arrivals.push(at)
    }
  }

  arrivals.min()
}

test "routes take as long as the model's quickest walks" (
  mall: [Drawn; 10],
  needs: Needs,
  left: Soon,
) {
  base = utc("2027-03-01T23:50")
  routes = routes_from(saved_passages(mall, base), "0", needs, MallClock("UTC", base + 1m * left))
  for goal in 0..=4 {
    expect routes.get("{goal}").map(it => left + it.minutes)
      == earliest(mall, [0], goal, needs, left, left)
  }
}

test "she's cut off at the first minute when the model has no walk to any goal" (
  mall: [Drawn; 10],
  goals: [Spot; 2],
  needs: Needs,
  left: Soon,
  patience: Soon,
) {
  base = utc("2027-03-01T23:50")
  (db, clock) = (saved_passages(mall, base), MallClock("UTC", base + 1m * left))
  for start in 0..=4 {
    expected = List.filled_by(patience + 1, i => left + i).first_where(minute => {
      goals.all(goal => earliest(mall, [start], goal, needs, minute, minute) is none)
    })

    until = clock.now + 1m * patience
    found = first_cut_off(db, "{start}", goals.map(it => "{it}"), needs, clock, until)
    if expected is some(minute) {
      expect found == base + 1m * minute
    } else {
      expect found is not some(first) or first > until
    }
  }
}

test "a mall of 900 junctions is crossed from either corner" {
  var db = State {}
  for row in 0..30 {
    for column in 0..30 {
      if row < 29 { _ = join(edit db, "{row},{column}", "{row + 1},{column}", 2) }
      if column < 29 { _ = join(edit db, "{row},{column}", "{row},{column + 1}", 1) }
    }
  }

  (start, goal) = each(("0,0", "29,29"), ("29,29", "0,0"))
  expect routes_from(db, start, any_way, clock_at("12:00"))[goal].minutes == 87
}
