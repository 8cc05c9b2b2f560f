// Turns the times on the mall's clocks into moments, so that a walk is timed rightly even on the
// night that the clocks change.
import time { Date, TimeOfDay }
import tzdata
import zone { LocalTime, Zone }
import ../share/hours { Week, ms_in_a_day, ms_in_a_week }

pub data MallClock { time_zone: Zone, now: Moment }

// Until staff have chosen a zone, no passage has hours, so UTC will do.
pub fn MallClock.new(zone_name: Str?, now: Moment) -> MallClock {
  name = zone_name else "UTC"
  MallClock { time_zone: tzdata.load(name) else panic("a zone is checked as it's saved"), now }
}

// ## When a passage is open
// The claims go by these, which use only the saved hours and the zone, and none of the code below.

// What the mall's clocks show, counted in milliseconds from when they'd show the start of 1970.
pub spec fn shown_at(time_zone: Zone, moment: Moment) -> Int {
  moment.ms() + 1000 * time_zone.offset_at(moment).seconds
}

pub spec fn shows(time_zone: Zone, moment: Moment, of_day: TimeOfDay) -> Bool {
  of_day.ms_since_midnight() == shown_at(time_zone, moment).floor_mod(ms_in_a_day)
}

pub spec fn shows_date(time_zone: Zone, moment: Moment, date: Date) -> Bool {
  time.epoch_day(date) == shown_at(time_zone, moment).floor_div(ms_in_a_day)
}

pub spec fn is_in_hours(week: Week, time_zone: Zone, moment: Moment) -> Bool {
  week.is_open(shown_at(time_zone, moment))
}

// If a change of the clocks skips or repeats the coming closing time, it has two possible moments.
// Nobody can say which the shutter will go by, so the passage is closed from the earlier.
pub spec fn is_open_at(week: Week, time_zone: Zone, moment: Moment) -> Bool {
  is_in_hours(week, time_zone, moment) and every wall: LocalTime {
    if week.is_next_closing(ms_of(wall), shown_at(time_zone, moment)) {
      moment < earlier_moment(time_zone, wall)
    }
  }
}

// Whether this is the first moment from now on at which the passage isn't open. With none, it
// always will be.
pub spec fn is_closing(closing: Moment?, week: Week, clock: MallClock) -> Bool {
  (closing is not some(first) or first >= clock.now) and every moment: Moment {
    if moment >= clock.now and (closing is not some(first) or moment <= first) {
      is_open_at(week, clock.time_zone, moment) == (closing != moment)
    }
  }
}

// Whether it's never closed at one moment and open at a later one, from now until `end`.
pub spec fn never_opens_before(end: Moment, week: Week, clock: MallClock) -> Bool {
  every earlier: Moment {
    every later: Moment {
      if clock.now <= earlier <= later < end and is_open_at(week, clock.time_zone, later) {
        is_open_at(week, clock.time_zone, earlier)
      }
    }
  }
}

// Whether the moment comes before the clocks show this time next week.
pub spec fn is_in_coming_week(moment: Moment, clock: MallClock) -> Bool {
  every until: Moment {
    if clock.now <= until <= moment {
      shown_at(clock.time_zone, until) < shown_at(clock.time_zone, clock.now) + ms_in_a_week
    }
  }
}

spec fn ms_of(wall: LocalTime) -> Int { wall.date.at(wall.time).ms() }

pub spec fn earlier_moment(time_zone: Zone, wall: LocalTime) -> Moment {
  opaque
  match time_zone.to_moment(wall) {
    :unique(earlier) | :ambiguous(earlier, _) | :skipped(earlier, _) => earlier
  }
}

pub spec fn later_moment(time_zone: Zone, wall: LocalTime) -> Moment {
  opaque
  match time_zone.to_moment(wall) {
    :unique(later) | :ambiguous(_, later) | :skipped(_, later) => later
  }
}

// ## Working it out

// It includes `from`, but not `until`.
pub data Span { from: Moment, until: Moment }

// The longest that a closure with these times could last, if the clocks skip or repeat them.
pub fn MallClock.span(self, starts: LocalTime, ends: LocalTime) -> Span {
  claim result.from == earlier_moment(@time_zone, starts)
  claim result.until == later_moment(@time_zone, ends)

  Span { from: @moments_of(starts).0, until: @moments_of(ends).1 }
}

// The earlier and the later moment that this may mean, which are usually the same.
fn MallClock.moments_of(self, wall: LocalTime) -> (Moment, Moment) {
  claim result == (earlier_moment(@time_zone, wall), later_moment(@time_zone, wall))

  match @time_zone.to_moment(wall) {
    :unique(only) => (only, only)
    :ambiguous(earlier, later) | :skipped(earlier, later) => (earlier, later)
  }
}

pub fn MallClock.time_at(self, moment: Moment) -> TimeOfDay {
  claim shows(@time_zone, moment, result)

  TimeOfDay.from_ms_since_midnight(@ms_shown(moment))
}

pub fn MallClock.date_at(self, moment: Moment) -> Date {
  claim shows_date(@time_zone, moment, result)

  wall_at(@ms_shown(moment)).date
}

fn MallClock.ms_shown(self, moment: Moment) -> Int {
  moment.ms() + 1000 * @time_zone.offset_at(moment).seconds
}

// When a passage with these hours closes. That's now if it's closed already, and none if it
// never closes.
pub fn MallClock.closing(self, week: Week) -> Moment? {
  claim is_closing(result, week, self)

  var from = @now
  loop {
    invariant from >= @now
    invariant every moment: Moment {
      if @now <= moment < from { is_open_at(week, @time_zone, moment) }
    }

    closing = try @closing_by_clocks_at(from, week)
    change = @time_zone.next_change(from) else return closing
    if closing < change { return closing }

    // The clocks change first, and may then show a time at which it's closed.
    from = change
  }
}

// When it closes, if the clocks run on from what they show at `from`.
fn MallClock.closing_by_clocks_at(self, from: Moment, week: Week) -> Moment? {
  claim result is not some(closing) or closing >= from
  claim every moment: Moment {
    if result is not some(closing) {
      is_open_at(week, @time_zone, moment)
    } else if from <= moment <= closing
        and @time_zone.offset_at(moment) == @time_zone.offset_at(from) {
      is_open_at(week, @time_zone, moment) == (moment < closing)
    }
  }

  shown = @ms_shown(from)
  closes = try week.next_closing(shown)
  if closes == shown { return from }

  by_clocks = Moment.from_ms(from.ms() + closes - shown)

  // It has no date, so it isn't skipped or repeated.
  if closes > time.max_millis { return by_clocks }

  (earliest, _) = @moments_of(wall_at(closes))
  max(from, min(earliest, by_clocks))
}

fn wall_at(ms_shown: Int) -> LocalTime {
  require time.min_millis <= ms_shown <= time.max_millis
  claim ms_of(result) == ms_shown

  date = time.date(Moment.from_ms(ms_shown))
  LocalTime { date, time: TimeOfDay.from_ms_since_midnight(ms_shown) }
}

// The next moment at which a passage with these hours may open, which is its opening time or a
// change of the clocks.
pub fn MallClock.opening(self, week: Week) -> Moment {
  claim result > @now and never_opens_before(result, week, self)

  shown = @ms_shown(@now)
  by_clocks = Moment.from_ms(@now.ms() + week.next_opening(shown) - shown)
  min(by_clocks, @time_zone.next_change(@now) else by_clocks)
}

// Whether the clocks will show this time next week by then.
pub fn MallClock.is_a_week_before(self, moment: Moment) -> Bool {
  @ms_shown(moment) - @ms_shown(@now) >= ms_in_a_week
}

// The parts of `span` in which a passage with these hours is open.
pub fn MallClock.open_spans(self, week: Week, span: Span) -> List<Span> {
  claim every moment: Moment {
    if span.from <= moment < span.until {
      result.any(it => it.from <= moment < it.until) == is_open_at(week, @time_zone, moment)
    }
  }

  var found = List<Span>(), from = span.from
  while from < span.until {
    invariant every it in found { it.until <= from }
    invariant every moment: Moment {
      if span.from <= moment < from {
        found.any(it => it.from <= moment < it.until) == is_open_at(week, @time_zone, moment)
      }
    }

    then = MallClock { ..self, now: from }
    until = then.closing(week) else span.until
    if until > from { found.push(Span { from, until }) }
    from = if until > from { until } else { then.opening(week) }
  }

  found
}

// Hours repeat each week, other than within a day of a change of the clocks. So whichever passages
// are within their hours together at some moment of `span`, they are in one of these parts of it.
// There are few, even if it lasts for centuries.
pub fn MallClock.typical_parts(self, span: Span) -> List<Span> {
  (a_day, a_week) = (24h, 168h)
  var parts = Map<(Int, Duration, List<Int>), Span>(), from = span.from
  while from < span.until {
    until = min(@time_zone.next_change(from) else span.until, span.until)
    middle = min(from + a_day + a_week, until)
    for part in [Span { from, until: middle }, Span { from: max(middle, until - a_day), until }] {
      // Two parts are alike if the clocks show the same times of the week, and change alike.
      offsets =
        [part.from - 1ms, part.from, part.until].map(it => Int(@time_zone.offset_at(it).seconds))
      key = (@ms_shown(part.from).floor_mod(ms_in_a_week), part.until - part.from, offsets)
      if part.from < part.until { _ = parts.get_or_insert(key, part) }
    }

    from = until
  }

  parts.values()
}
