// Turns the times on the mall's clocks into moments, so that a walk is timed rightly even on the
// night that the clocks change.
import time { TimeOfDay }
import tzdata
import zone { Zone }
import ../share/hours { Hours }

pub data MallClock { time_zone: Zone, now: Moment }

// Until staff have chosen a zone, no passage has hours, so UTC will do.
pub fn MallClock.new(zone_name: Str?, now: Moment) -> MallClock {
  name = zone_name else "UTC"
  MallClock { time_zone: tzdata.load(name) else panic("a zone is checked as it's saved"), now }
}

pub fn MallClock.time_at(self, moment: Moment) -> TimeOfDay { @time_zone.to_local(moment).time }

// When a passage with these hours closes. That's now if it's closed already.
pub fn MallClock.closing(self, open: Hours) -> Moment {
  var from = @now
  loop {
    closing = @closing_by_clocks_at(from, open)
    change = @time_zone.next_change(from) else return closing
    if closing < change { return closing }

    // The clocks change first, and may then show a time at which it's closed.
    from = change
  }
}

// When it closes, if the clocks run on from what they show at `from`.
fn MallClock.closing_by_clocks_at(self, from: Moment, open: Hours) -> Moment {
  ms_left = open.ms_left(@time_at(from))
  if ms_left == 0 { return from }

  // Nobody can say which of two moments the shutter will go by, so this takes the earlier.
  earliest = MallClock { ..self, now: from }.moments_after(ms_left).0
  max(from, min(earliest, Moment.from_ms(from.ms() + ms_left)))
}

// The next moment at which a passage with these hours opens.
pub fn MallClock.opening(self, open: Hours) -> Moment {
  @moments_after(hours.ms_between(@time_at(@now), open.opens)).1
}

// The earliest and the latest moment at which the clocks may be said to have advanced this far.
// They only differ for a time that a change of the clocks skips or repeats.
fn MallClock.moments_after(self, ms: Int) -> (Moment, Moment) {
  wall = @time_zone.to_local(@now).plus(Duration.from_ms(ms)) else return (@now, @now)
  match @time_zone.to_moment(wall) {
    :unique(moment) => (moment, moment)
    :ambiguous(earlier, later) | :skipped(earlier, later) => (earlier, later)
  }
}
