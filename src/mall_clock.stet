// Turns the times on the mall's clocks into moments, so that a walk is timed rightly even on the
// night that the clocks change.
import time { TimeOfDay }
import tzdata
import zone { LocalTime, Zone }
import ../share/hours { Hours, ms_in_a_day }

pub data MallClock { time_zone: Zone, now: Moment }

// Until staff have chosen a zone, no passage has hours, so UTC will do.
pub fn MallClock.new(zone_name: Str?, now: Moment) -> MallClock {
  name = zone_name else "UTC"
  MallClock { time_zone: tzdata.load(name) else panic("a zone is checked as it's saved"), now }
}

// ## When a passage is open
// The claims go by these, which use only the saved hours and the zone, and none of the code below.

// What the mall's clocks show, counted in milliseconds from when they'd show the start of 1970.
pub spec fn shown_at(time_zone: Zone, moment: Moment) -> Int {
  moment.ms() + 1000 * time_zone.offset_at(moment).seconds
}

pub spec fn shows(time_zone: Zone, moment: Moment, of_day: TimeOfDay) -> Bool {
  of_day.ms_since_midnight() == shown_at(time_zone, moment).floor_mod(ms_in_a_day)
}

pub spec fn is_in_hours(open: Hours, time_zone: Zone, moment: Moment) -> Bool {
  hours.is_open(open, shown_at(time_zone, moment).floor_mod(ms_in_a_day))
}

// If a change of the clocks skips or repeats the coming closing time, it has two possible moments.
// Nobody can say which the shutter will go by, so the passage is closed from the earlier.
pub spec fn is_open_at(open: Hours, time_zone: Zone, moment: Moment) -> Bool {
  is_in_hours(open, time_zone, moment) and every wall: LocalTime {
    if wall.time == open.closes and 0 < ms_of(wall) - shown_at(time_zone, moment) < ms_in_a_day {
      moment < earlier_moment(time_zone, wall)
    }
  }
}

// Whether this is the first moment from now on at which the passage isn't open.
pub spec fn is_closing(closing: Moment, open: Hours, clock: MallClock) -> Bool {
  closing >= clock.now and not is_open_at(open, clock.time_zone, closing) and every moment: Moment {
    if clock.now <= moment < closing { is_open_at(open, clock.time_zone, moment) }
  }
}

// Whether it's never closed at one moment and open at a later one, from now until `end`.
pub spec fn never_opens_before(end: Moment, open: Hours, clock: MallClock) -> Bool {
  every earlier: Moment {
    every later: Moment {
      if clock.now <= earlier <= later < end and is_open_at(open, clock.time_zone, later) {
        is_open_at(open, clock.time_zone, earlier)
      }
    }
  }
}

// Whether the moment comes before the clocks have gone all the way round from what they show now.
pub spec fn is_in_coming_day(moment: Moment, clock: MallClock) -> Bool {
  every until: Moment {
    if clock.now <= until <= moment {
      shown_at(clock.time_zone, until) < shown_at(clock.time_zone, clock.now) + ms_in_a_day
    }
  }
}

spec fn ms_of(wall: LocalTime) -> Int { wall.date.at(wall.time).ms() }

spec fn earlier_moment(time_zone: Zone, wall: LocalTime) -> Moment {
  opaque
  match time_zone.to_moment(wall) {
    :unique(earlier) | :ambiguous(earlier, _) | :skipped(earlier, _) => earlier
  }
}

// ## Working it out

pub fn MallClock.time_at(self, moment: Moment) -> TimeOfDay {
  claim shows(@time_zone, moment, result)

  TimeOfDay.from_ms_since_midnight(@ms_shown(moment))
}

fn MallClock.ms_shown(self, moment: Moment) -> Int {
  moment.ms() + 1000 * @time_zone.offset_at(moment).seconds
}

// When a passage with these hours closes. That's now if it's closed already.
pub fn MallClock.closing(self, open: Hours) -> Moment {
  claim is_closing(result, open, self)

  var from = @now
  loop {
    invariant from >= @now
    invariant every moment: Moment {
      if @now <= moment < from { is_open_at(open, @time_zone, moment) }
    }

    closing = @closing_by_clocks_at(from, open)
    change = @time_zone.next_change(from) else return closing
    if closing < change { return closing }

    // The clocks change first, and may then show a time at which it's closed.
    from = change
  }
}

// When it closes, if the clocks run on from what they show at `from`.
fn MallClock.closing_by_clocks_at(self, from: Moment, open: Hours) -> Moment {
  claim result >= from
  claim every moment: Moment {
    if from <= moment <= result and @time_zone.offset_at(moment) == @time_zone.offset_at(from) {
      is_open_at(open, @time_zone, moment) == (moment < result)
    }
  }

  ms_left = open.ms_left(@time_at(from))
  if ms_left == 0 { return from }

  wall = LocalTime { date: date_of(@ms_shown(from) + ms_left), time: open.closes }
  prove ms_of(wall) == shown_at(@time_zone, from) + ms_left
  prove every other: LocalTime {
    if other.time == wall.time and (ms_of(other) - ms_of(wall)).abs() < ms_in_a_day {
      other == wall
    }
  }

  earliest = match @time_zone.to_moment(wall) {
    :unique(moment) | :ambiguous(moment, _) | :skipped(moment, _) => moment
  }

  prove earliest == earlier_moment(@time_zone, wall)
  max(from, min(earliest, Moment.from_ms(from.ms() + ms_left)))
}

fn date_of(ms_shown: Int) -> time.Date {
  require time.min_millis <= ms_shown <= time.max_millis

  time.date(Moment.from_ms(ms_shown))
}

// The next moment at which a passage with these hours may open, which is its opening time or a
// change of the clocks.
pub fn MallClock.opening(self, open: Hours) -> Moment {
  claim result > @now and never_opens_before(result, open, self)

  // If it has just opened, that's a whole day away.
  ms_to_go = ms_in_a_day - hours.ms_between(open.opens, @time_at(@now))
  by_clocks = Moment.from_ms(@now.ms() + ms_to_go)
  opening = min(by_clocks, @time_zone.next_change(@now) else by_clocks)

  spec opened = shown_at(@time_zone, @now) + ms_to_go - ms_in_a_day
  prove every earlier: Moment {
    every later: Moment {
      if @now <= earlier <= later < opening and is_open_at(open, @time_zone, later) {
        is_open_at(open, @time_zone, earlier)
      }
    }
  } by {
    open_since(opened, open, @time_zone, earlier, later)
  }

  opening
}

// Whether the clocks will have gone all the way round by then.
pub fn MallClock.is_a_day_before(self, moment: Moment) -> Bool {
  @ms_shown(moment) - @ms_shown(@now) >= ms_in_a_day
}

// ## The proof

// A passage that's open has been since the clocks showed its opening time, if they haven't changed.
proof fn open_since(opened: Int, open: Hours, time_zone: Zone, earlier: Moment, later: Moment) {
  spec (first, second) = (shown_at(time_zone, earlier), shown_at(time_zone, later))

  require opened.floor_mod(ms_in_a_day) == open.opens.ms_since_midnight()
  require earlier <= later and opened <= first <= second < opened + ms_in_a_day
  require is_open_at(open, time_zone, later)

  claim is_open_at(open, time_zone, earlier)

  spec length =
    (open.closes.ms_since_midnight() - open.opens.ms_since_midnight()).floor_mod(ms_in_a_day)
  prove second < opened + length
  prove every wall: LocalTime {
    if wall.time == open.closes and 0 < ms_of(wall) - first < ms_in_a_day {
      ms_of(wall) == opened + length
    }
  }
}
