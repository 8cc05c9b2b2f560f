// When a passage closes and opens, by both its week and its closures.
import zone { Zone }
import ../share/hours { Week }
import ./mall_clock { MallClock, Span, earlier_moment, is_open_at, later_moment }
import ./state { Closure, State }

// ## When a passage may be walked
// The claims go by these, which use only what's saved and the zone, and none of the code below.

pub spec fn is_under_closure(db: State, passage_id: Str, time_zone: Zone, moment: Moment) -> Bool {
  any (_, closure) in db.closures.entries() { closes(closure, passage_id, time_zone, moment) }
}

spec fn closes(closure: Closure, passage_id: Str, time_zone: Zone, moment: Moment) -> Bool {
  closure.passage_ids.has(passage_id)
    and earlier_moment(time_zone, closure.starts) <= moment < later_moment(time_zone, closure.ends)
}

// This leaves out whether staff have shut it by hand, which has no end that can be foreseen.
pub spec fn is_passable(db: State, passage_id: Str, time_zone: Zone, moment: Moment) -> Bool {
  db.passages.row(passage_id) is some(passage)
    and is_open_at(passage.hours, time_zone, moment)
    and not is_under_closure(db, passage_id, time_zone, moment)
}

// Whether this is the first moment from now on at which it isn't passable. With none, it always
// will be.
pub spec fn is_closing(closing: Moment?, db: State, passage_id: Str, clock: MallClock) -> Bool {
  (closing is not some(first) or first >= clock.now) and every moment: Moment {
    if moment >= clock.now and (closing is not some(first) or moment <= first) {
      is_passable(db, passage_id, clock.time_zone, moment) == (closing != moment)
    }
  }
}

// ## Working it out

// The spans of each passage's closures, by its id.
pub type Calendar { spans: Map<Text, List<Span>> }

pub fn Calendar.new(db: State, clock: MallClock) -> Calendar {
  claim result.is_true_to(db, clock.time_zone)

  rows = db.closures.all().to_list()
  var planned = Calendar { spans: Map() }
  for i, (_, closure) in rows {
    invariant every passage_id: Text {
      every moment: Moment {
        planned.has_closure(passage_id, moment)
          == any (_, done) in rows[..i] { closes(done, passage_id, clock.time_zone, moment) }
      }
    }

    planned.add(closure.passage_ids, clock.span(closure.starts, closure.ends))
  }

  planned
}

fn Calendar.add(edit self, passage_ids: [Text], span: Span) {
  claim every passage_id: Text {
    every it: Span {
      @spans_of(passage_id).has(it)
        == ((old self).spans_of(passage_id).has(it) or (it == span and passage_ids.has(passage_id)))
    }
  }

  for i, id in passage_ids {
    invariant every passage_id: Text {
      every it: Span {
        @spans_of(passage_id).has(it)
          == ((old self).spans_of(passage_id).has(it)
            or (it == span and passage_ids[..i].has(passage_id)))
      }
    }

    @spans.get_or_insert(id, []).push(span)
  }
}

pub spec fn Calendar.is_true_to(self, db: State, time_zone: Zone) -> Bool {
  every passage_id: Text {
    every moment: Moment {
      @has_closure(passage_id, moment) == is_under_closure(db, passage_id, time_zone, moment)
    }
  }
}

pub fn Calendar.has_closure(self, passage_id: Str, moment: Moment) -> Bool {
  @spans_of(passage_id).any(span => span.from <= moment < span.until)
}

// When this passage closes. That's now if it's closed already, and none if it never closes.
pub fn Calendar.closing(self, passage_id: Str, week: Week, clock: MallClock) -> Moment? {
  claim result is not some(first) or first >= clock.now
  claim every moment: Moment {
    if moment >= clock.now and (result is not some(first) or moment <= first) {
      @is_open(passage_id, week, clock.time_zone, moment) == (result != moment)
    }
  }

  to_come = @spans_of(passage_id).filter(it => max(it.from, clock.now) < it.until)
  by_hours = clock.closing(week)
  next = to_come.min_by(it => it.from) else return by_hours
  by_closure = max(next.from, clock.now)
  min(by_closure, by_hours else by_closure)
}

// The next moment at which it may open, which is when its hours begin or a closure ends.
pub fn Calendar.opening(self, passage_id: Str, week: Week, clock: MallClock) -> Moment {
  claim result > clock.now and @stays_closed(result, passage_id, week, clock)

  spans = @spans_of(passage_id)
  by_hours = clock.opening(week)
  var next =
    min(by_hours, spans.map(it => it.until).filter(it => it > clock.now).min() else by_hours)

  // It can't open while it's under another closure.
  while spans.first_where(it => it.from <= next < it.until) is some(span) {
    invariant next > clock.now and @stays_closed(next, passage_id, week, clock)

    next = span.until
  }

  next
}

fn Calendar.spans_of(self, passage_id: Str) -> [Span] {
  if @spans.get(passage_id) is some(spans) { spans } else { [] }
}

// ## The proof

pub spec fn Calendar.is_open(self, id: Str, week: Week, time_zone: Zone, moment: Moment) -> Bool {
  is_open_at(week, time_zone, moment) and not @has_closure(id, moment)
}

// Whether it's never closed at one moment and open at a later one, from now until `end`.
pub spec fn Calendar.stays_closed(
  self,
  end: Moment,
  id: Str,
  week: Week,
  clock: MallClock,
) -> Bool {
  every earlier: Moment {
    every later: Moment {
      if clock.now <= earlier <= later < end and @is_open(id, week, clock.time_zone, later) {
        @is_open(id, week, clock.time_zone, earlier)
      }
    }
  }
}
