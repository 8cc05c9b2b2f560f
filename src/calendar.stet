// When a passage closes and opens, by both its week and its closures.
import zone { Zone }
import ../share/hours { Week }
import ./mall_clock { MallClock, Span, earlier_moment, is_open_at, later_moment }
import ./state { State }

// ## When a passage may be walked
// The claims go by these, which use only what's saved and the zone, and none of the code below.

pub spec fn is_under_closure(db: State, passage_id: Str, time_zone: Zone, moment: Moment) -> Bool {
  any (_, closure) in db.closures.entries() {
    closure.passage_ids.has(passage_id)
      and earlier_moment(time_zone, closure.starts) <= moment
      and moment < later_moment(time_zone, closure.ends)
  }
}

// This leaves out whether staff have shut it by hand, which has no end that can be foreseen.
pub spec fn is_passable(db: State, passage_id: Str, time_zone: Zone, moment: Moment) -> Bool {
  db.passages.row(passage_id) is some(passage)
    and is_open_at(passage.hours, time_zone, moment)
    and not is_under_closure(db, passage_id, time_zone, moment)
}

// Whether this is the first moment from now on at which it isn't passable. With none, it always
// will be.
pub spec fn is_closing(closing: Moment?, db: State, passage_id: Str, clock: MallClock) -> Bool {
  (closing is not some(first) or first >= clock.now) and every moment: Moment {
    if moment >= clock.now and (closing is not some(first) or moment <= first) {
      is_passable(db, passage_id, clock.time_zone, moment) == (closing != moment)
    }
  }
}

// Whether it's never closed at one moment and passable at a later one, from now until `end`.
pub spec fn never_opens_before(end: Moment, db: State, passage_id: Str, clock: MallClock) -> Bool {
  every earlier: Moment {
    every later: Moment {
      if clock.now <= earlier <= later < end
          and is_passable(db, passage_id, clock.time_zone, later) {
        is_passable(db, passage_id, clock.time_zone, earlier)
      }
    }
  }
}

// ## Working it out

// The spans of each passage's closures, by its id.
pub type Calendar { spans: Map<Text, List<Span>> }

pub fn Calendar.new(db: State, clock: MallClock) -> Calendar {
  claim result.is_true_to(db, clock.time_zone)

  var spans = Map<Text, List<Span>>()
  for (_, closure) in db.closures.all().to_list() {
    span = clock.span(closure.starts, closure.ends)
    for passage_id in closure.passage_ids { spans.get_or_insert(passage_id, []).push(span) }
  }

  Calendar { spans }
}

pub spec fn Calendar.is_true_to(self, db: State, time_zone: Zone) -> Bool {
  every passage_id: Text {
    every moment: Moment {
      @has_closure(passage_id, moment) == is_under_closure(db, passage_id, time_zone, moment)
    }
  }
}

pub fn Calendar.has_closure(self, passage_id: Str, moment: Moment) -> Bool {
  @spans_of(passage_id).any(span => span.from <= moment < span.until)
}

// When this passage closes. That's now if it's closed already, and none if it never closes.
pub fn Calendar.closing(self, passage_id: Str, week: Week, clock: MallClock) -> Moment? {
  var first = clock.closing(week)
  for span in @spans_of(passage_id) {
    from = max(span.from, clock.now)
    if from < span.until { first = min(from, first else from) }
  }

  first
}

// The next moment at which it may open, which is when its hours begin or a closure ends.
pub fn Calendar.opening(self, passage_id: Str, week: Week, clock: MallClock) -> Moment {
  spans = @spans_of(passage_id)
  var next = clock.opening(week)
  for span in spans {
    if clock.now < span.until < next { next = span.until }
  }

  // It can't open while it's under another closure.
  while spans.first_where(it => it.from <= next < it.until) is some(span) { next = span.until }

  next
}

fn Calendar.spans_of(self, passage_id: Str) -> [Span] {
  if @spans.get(passage_id) is some(spans) { spans } else { [] }
}
