// Plans a visitor's routes from the passages that staff have saved.
import ../share/needs { Needs }
import ./mall_clock { MallClock }
import ./planner { Leg, LegMinutes, Route, Trip, length_of, stop_after }
import ./safe_walks { is_along, is_safe, stays_open }
import ./state { Minutes, Passage, State }

// The quickest route to each junction that she can reach from `start`, if she leaves now.
pub fn routes_from(db: State, start: Str, needs: Needs, clock: MallClock) -> Map<Text, Route> {
  // A route is one unbroken, safe walk from her junction to the one that it's filed under.
  claim every goal, route in result {
    is_safe(route.legs, db, start, needs, clock)
      and stop_after(route.legs, start) == goal
      and route.minutes == length_of(route.legs)
  }

  // These two are the harms that the brief rules out. They don't rest on what `is_safe` says.
  claim if needs.is_step_free {
    every _, route in result {
      every leg in route.legs { db.passages.row(leg.passage_id)?.has_stairs == false }
    }
  }

  claim every _, route in result {
    every i, leg in route.legs {
      db.passages.row(leg.passage_id) is some(passage)
        and 2 * leg.minutes >= passage.minutes * (if needs.has_extra_time { 3 } else { 2 })
        and not closes_within(passage, clock, length_of(route.legs[..i + 1]))
    }
  }

  trip = Trip { start, leaves_at: clock.now, is_step_free: needs.is_step_free }
  planner.quickest_routes(legs_of(db, needs, clock), trip)
}

// Whether staff have shut it, or the clocks leave its hours before that many minutes have passed.
spec fn closes_within(passage: Passage, clock: MallClock, minutes: Int) -> Bool {
  passage.is_shut
    or (passage.hours is some(open) and any moment: Moment {
      clock.now.micros() <= moment.micros() <= clock.now.micros() + 60_000_000 * minutes
        and not mall_clock.is_in_hours(open, clock.time_zone, moment)
    })
}

// Each passage that isn't shut, in both directions.
fn legs_of(db: State, needs: Needs, clock: MallClock) -> List<Leg> {
  db.passages.all().to_list().flat_map(((id, passage)) => both_ways(id, passage, needs, clock))
}

fn both_ways(id: Str, passage: Passage, needs: Needs, clock: MallClock) -> List<Leg> {
  if passage.is_shut { return [] }
  out = Leg {
    passage_id: id,
    from: passage.first.junction_id,
    to: passage.second.junction_id,
    minutes: at_her_pace(passage.minutes, needs),
    has_stairs: passage.has_stairs,
    closes_at: passage.hours.map(open => clock.closing(open)),
  }

  back = Leg { ..out, from: out.to, to: out.from }
  [out, back]
}

fn at_her_pace(minutes: Minutes, needs: Needs) -> LegMinutes {
  if needs.has_extra_time { (3 * minutes + 1) / 2 } else { minutes }
}

// How long she can wait before she sets off, and still be through each passage before it closes.
// It's none if nothing on the route closes.
pub fn time_to_spare(route: Route, now: Moment) -> Duration? {
  var through_at = now, spare = List<Duration>()
  for leg in route.legs {
    through_at += 1m * leg.minutes
    if leg.closes_at is some(closing) { spare.push(closing - through_at) }
  }

  spare.min()
}

// The first moment in the coming day at which a passage's opening gives her a route to `goal`.
pub fn next_chance(db: State, start: Str, goal: Str, needs: Needs, clock: MallClock) -> Moment? {
  all_hours = db.passages.all().values().filter_map(passage => passage.hours)
  var openings = List<Moment>()
  for open in all_hours {
    opening = clock.opening(open)
    if opening > clock.now and not openings.has(opening) { openings.push(opening) }
  }

  openings.sort()
  openings.first_where(now => routes_from(db, start, needs, MallClock { ..clock, now }).has(goal))
}
