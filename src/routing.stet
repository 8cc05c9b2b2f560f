// Plans a visitor's routes from the passages that staff have saved.
import ../share/needs { Needs }
import ./calendar { Calendar }
import ./first_chance { Gate }
import ./last_chance { leads_to_any }
import ./mall_clock { MallClock }
import ./planner { Leg, LegMinutes, Route, Trip, length_of, stop_after }
import ./safe_walks { Outset, is_along }
import ./state { Minutes, Passage, State }

// The quickest route to each junction that she can reach from `start`, if she leaves now.
pub fn routes_from(db: State, start: Str, needs: Needs, clock: MallClock) -> Map<Text, Route> {
  spec outset = Outset { db, start, needs, clock }
  claim outset.are_quickest(result)
  claim every _, route in result {
    every leg in route.legs { is_timed(leg, db, clock) }
  }

  // These two are the harms that the brief rules out. They don't rest on what `is_safe` says.
  claim if needs.is_step_free {
    every _, route in result {
      every leg in route.legs { db.passages.row(leg.passage_id)?.has_stairs == false }
    }
  }

  claim every _, route in result {
    every i, leg in route.legs {
      db.passages.row(leg.passage_id) is some(passage)
        and 2 * leg.minutes >= passage.minutes * (if needs.has_extra_time { 3 } else { 2 })
        and not closes_within(passage, clock, length_of(route.legs[..i + 1]))
    }
  }

  // And no leg is one of a closure's passages, if that begins by the time she's through and ends
  // after she sets off.
  claim every _, route in result {
    every i, leg in route.legs {
      is_clear_of_closures(db, leg.passage_id, clock, length_of(route.legs[..i + 1]))
    }
  }

  trip = Trip { start, leaves_at: clock.now, is_step_free: needs.is_step_free }
  legs = legs_of(db, Calendar(db, clock), needs, clock)
  routes = planner.quickest_routes(legs, trip)
  prove every walk: List<Leg> {
    if outset.is_safe(walk) {
      routes.get(stop_after(walk, start)) is some(route) and route.minutes <= length_of(walk)
    }
  } by {
    planner_may_take(walk, outset, legs, trip)
  }

  prove every _, route in routes {
    every i, leg in route.legs {
      is_clear_of_closures(db, leg.passage_id, clock, length_of(route.legs[..i + 1]))
    }
  } by {
    open_means_no_closure(outset, route.legs)
  }

  routes
}

// Whether staff have shut it, or the clocks leave its hours before that many minutes have passed.
spec fn closes_within(passage: Passage, clock: MallClock, minutes: Int) -> Bool {
  passage.is_shut or any moment: Moment {
    clock.now.micros() <= moment.micros() <= clock.now.micros() + 60_000_000 * minutes
      and not mall_clock.is_in_hours(passage.hours, clock.time_zone, moment)
  }
}

// Whether none of its closures has any time from now until that many minutes have passed.
spec fn is_clear_of_closures(db: State, passage_id: Str, clock: MallClock, minutes: Int) -> Bool {
  every (_, closure) in db.closures.entries() {
    from = max(clock.now, mall_clock.earlier_moment(clock.time_zone, closure.starts))
    not closure.passage_ids.has(passage_id)
      or from >= mall_clock.later_moment(clock.time_zone, closure.ends)
      or from.micros() > clock.now.micros() + 60_000_000 * minutes
  }
}

// Each passage that isn't shut, in both directions.
fn legs_of(db: State, planned: Calendar, needs: Needs, clock: MallClock) -> List<Leg> {
  proved require planned.is_true_to(db, clock.time_zone)
  claim are_copies(result, db, needs, clock)

  rows = db.passages.all().to_list()
  var legs = List<Leg>()
  for i, (id, passage) in rows {
    invariant every leg in legs { is_saved(leg, db, needs) and is_timed(leg, db, clock) }
    invariant every (done_id, done) in rows[..i] {
      done.is_shut
        or (has_leg(legs, done_id, done.first.junction_id)
          and has_leg(legs, done_id, done.second.junction_id))
    }

    legs.append(both_ways(id, passage, needs, planned.closing(id, passage.hours, clock)))
  }

  legs
}

fn both_ways(id: Str, passage: Passage, needs: Needs, closes_at: Moment?) -> List<Leg> {
  if passage.is_shut { return [] }
  out = Leg {
    passage_id: id,
    from: passage.first.junction_id,
    to: passage.second.junction_id,
    minutes: at_her_pace(passage.minutes, needs),
    has_stairs: passage.has_stairs,
    closes_at,
  }

  back = Leg { ..out, from: out.to, to: out.from }
  [out, back]
}

fn at_her_pace(minutes: Minutes, needs: Needs) -> LegMinutes {
  if needs.has_extra_time { (3 * minutes + 1) / 2 } else { minutes }
}

// How long she can wait before she sets off, and still be through each passage before it closes.
// It's none if nothing on the walk closes.
pub fn time_to_spare(walk: [Leg], now: Moment) -> Duration? {
  proved require every i, leg in walk {
    leg.closes_at is not some(closing) or slack(walk, i, now, closing) > 0
  }

  claim is_least_slack(result, walk, now)

  var through_at = now, spare = List<Duration>()
  for i, leg in walk {
    invariant through_at.micros() == min(1 << 59, now.micros() + 60_000_000 * length_of(walk[..i]))
    invariant every j, done in walk[..i] {
      done.closes_at is not some(closing)
        or any it in spare { it.micros() == slack(walk, j, now, closing) }
    }

    invariant every it in spare {
      any j, done in walk {
        done.closes_at is some(closing) and it.micros() == slack(walk, j, now, closing)
      }
    }

    through_at += 1m * leg.minutes
    if leg.closes_at is some(closing) { spare.push(closing - through_at) }
  }

  spare.min()
}

// The first moment in the coming week at which she has a route to `goal`, given that she has none
// now.
pub fn next_chance(db: State, start: Str, goal: Str, needs: Needs, clock: MallClock) -> Moment? {
  spec outset = Outset { db, start, needs, clock }
  proved require not outset.can_reach(goal)
  claim outset.is_next_chance(result, goal)

  planned = Calendar(db, clock)
  var later = copy clock
  while not clock.is_a_week_before(later.now) {
    invariant identical(later.time_zone, clock.time_zone) and later.now >= clock.now
    invariant outset.is_stuck_until(later.now, goal)

    trip = Trip { start, leaves_at: later.now, is_step_free: needs.is_step_free }
    gates = gates_of(db, planned, needs, later)
    proof gates_are_hopeful(outset.at(later.now), goal, gates, trip)
    end = try first_chance.blocked_until(goal, gates, trip)
    if end == later.now and has_route(db, start, goal, needs, later) { return end }

    // By then another passage that she needs may have closed, so this looks again.
    later.now = end
  }

  none
}

fn gates_of(db: State, planned: Calendar, needs: Needs, clock: MallClock) -> List<Gate> {
  proved require planned.is_true_to(db, clock.time_zone)
  claim are_gates(result, db, needs, clock)

  rows = db.passages.all().to_list()
  var gates = List<Gate>()
  for i, (id, passage) in rows {
    invariant every gate in gates { is_gate(gate, db, needs, clock) }
    invariant every (done_id, done) in rows[..i] {
      done.is_shut
        or (has_gate(gates, done_id, done.first.junction_id)
          and has_gate(gates, done_id, done.second.junction_id))
    }

    opens_at = planned.opening(id, passage.hours, clock)
    legs = both_ways(id, passage, needs, planned.closing(id, passage.hours, clock))
    gates.append(legs.map(leg => Gate { leg, opens_at }))
  }

  gates
}

// The first moment at which she'd get a route to none of the goals, if there will ever be one. It
// stops looking at `until`, so an answer that's later than that may be too early.
pub fn first_cut_off(
  db: State,
  start: Str,
  goals: [Text],
  needs: Needs,
  clock: MallClock,
  until: Moment,
) -> Moment? {
  spec outset = Outset { db, start, needs, clock }
  claim if result is some(first) {
    first >= clock.now and (first > until or not outset.at(first).can_reach_any(goals))
  }

  claim every moment: Moment {
    if moment >= clock.now and (result is not some(first) or moment < first) {
      outset.at(moment).can_reach_any(goals)
    }
  }

  planned = Calendar(db, clock)

  // By the time that the passages which are open have stopped serving, others may have opened.
  var later = copy clock
  while later.now <= until {
    invariant identical(later.time_zone, clock.time_zone) and later.now >= clock.now
    invariant every moment: Moment {
      if clock.now <= moment < later.now { outset.at(moment).can_reach_any(goals) }
    }

    trip = Trip { start, leaves_at: later.now, is_step_free: needs.is_step_free }
    legs = legs_of(db, planned, needs, later)
    proof legs_tell_the_truth(outset.at(later.now), goals, legs, trip)
    too_late = try last_chance.too_late_at(legs, goals, trip)
    if too_late == later.now { return too_late }
    later.now = too_late
  }

  later.now
}

pub fn has_route(db: State, start: Str, goal: Str, needs: Needs, clock: MallClock) -> Bool {
  claim result == Outset { db, start, needs, clock }.can_reach(goal)

  routes_from(db, start, needs, clock).has(goal)
}

// ## The proof

// Whether the planner's legs are true to the saved passages, and leave none out.
spec fn are_copies(legs: [Leg], db: State, needs: Needs, clock: MallClock) -> Bool {
  (every leg in legs { is_saved(leg, db, needs) and is_timed(leg, db, clock) }) and every leg: Leg {
    if is_saved(leg, db, needs) { has_leg(legs, leg.passage_id, leg.from) }
  }
}

spec fn is_saved(leg: Leg, db: State, needs: Needs) -> Bool {
  db.passages.row(leg.passage_id) is some(passage)
    and not passage.is_shut
    and is_along(leg, passage, needs)
}

pub spec fn is_timed(leg: Leg, db: State, clock: MallClock) -> Bool {
  calendar.is_closing(leg.closes_at, db, leg.passage_id, clock)
}

spec fn has_leg(legs: [Leg], passage_id: Str, from: Str) -> Bool {
  any leg in legs { leg.passage_id == passage_id and leg.from == from }
}

spec fn is_same_way(leg: Leg, other: Leg) -> Bool {
  leg.passage_id == other.passage_id and leg.from == other.from
}

spec fn copies_of(walk: [Leg], legs: [Leg]) -> [Leg] {
  walk.map(leg => legs.first_where(other => is_same_way(leg, other)) else leg)
}

proof fn open_means_no_closure(outset: Outset, walk: [Leg]) {
  require outset.is_safe(walk)
  claim every i, leg in walk {
    is_clear_of_closures(outset.db, leg.passage_id, outset.clock, length_of(walk[..i + 1]))
  }
}

// The planner is free to choose any safe walk.
proof fn planner_may_take(walk: [Leg], outset: Outset, legs: [Leg], trip: Trip) {
  require outset.is_safe(walk) and are_copies(legs, outset.db, outset.needs, outset.clock)
  require trip.start == outset.start and trip.leaves_at == outset.clock.now
  require trip.is_step_free == outset.needs.is_step_free

  spec copies = copies_of(walk, legs)
  claim planner.is_walkable(copies, legs, trip)
  claim stop_after(copies, trip.start) == stop_after(walk, trip.start)
  claim length_of(copies) == length_of(walk)

  prove every i, leg in walk { legs.has(copies[i]) and is_same_way(leg, copies[i]) }
  prove every i, leg in walk { copies[i].to == leg.to and copies[i].minutes == leg.minutes }
}

// The legs lead to a goal now if she can reach one, and she can whenever they still do.
proof fn legs_tell_the_truth(outset: Outset, goals: [Text], legs: [Leg], trip: Trip) {
  require are_copies(legs, outset.db, outset.needs, outset.clock)
  require trip.start == outset.start and trip.leaves_at == outset.clock.now
  require trip.is_step_free == outset.needs.is_step_free

  claim if outset.can_reach_any(goals) { leads_to_any(goals, legs, trip) }
  claim every moment: Moment {
    if moment >= trip.leaves_at and leads_to_any(goals, legs, Trip { ..trip, leaves_at: moment }) {
      outset.at(moment).can_reach_any(goals)
    }
  }

  prove every walk: List<Leg> {
    if outset.is_safe(walk) and goals.has(stop_after(walk, trip.start)) {
      leads_to_any(goals, legs, trip)
    }
  } by {
    planner_may_take(walk, outset, legs, trip)
  }

  prove every moment: Moment {
    every walk: List<Leg> {
      if moment >= trip.leaves_at
          and planner.is_walkable(walk, legs, Trip { ..trip, leaves_at: moment }) {
        outset.at(moment).is_safe(walk)
      }
    }
  }
}

// The microseconds between her getting through the leg at `index` and its closing.
spec fn slack(walk: [Leg], index: Int, now: Moment, closing: Moment) -> Int {
  require 0 <= index < walk.size

  closing.micros() - now.micros() - 60_000_000 * length_of(walk[..index + 1])
}

spec fn is_least_slack(spare: Duration?, walk: [Leg], now: Moment) -> Bool {
  least = spare else return every leg in walk { leg.closes_at is none }
  (every i, leg in walk {
    leg.closes_at is not some(closing) or least.micros() <= slack(walk, i, now, closing)
  })
    and any i, leg in walk {
      leg.closes_at is some(closing) and least.micros() == slack(walk, i, now, closing)
    }
}

pub proof fn least_slack_is_deadline(spare: Duration?, walk: [Leg], outset: Outset) {
  require outset.is_safe(walk) and is_least_slack(spare, walk, outset.clock.now)
  require every leg in walk { is_timed(leg, outset.db, outset.clock) }
  claim outset.is_deadline(spare.map(it => outset.clock.now + it), walk)
}

// Whether the gates are true to the saved passages, and leave none out.
spec fn are_gates(gates: [Gate], db: State, needs: Needs, clock: MallClock) -> Bool {
  (every gate in gates { is_gate(gate, db, needs, clock) }) and every leg: Leg {
    if is_saved(leg, db, needs) { has_gate(gates, leg.passage_id, leg.from) }
  }
}

// Once it has closed, it stays so until `opens_at`.
spec fn is_gate(gate: Gate, db: State, needs: Needs, clock: MallClock) -> Bool {
  is_saved(gate.leg, db, needs)
    and gate.opens_at > clock.now
    and (gate.leg.closes_at is not some(closing)
      or (closing >= clock.now and every moment: Moment {
        if moment == closing or closing < moment < gate.opens_at {
          not calendar.is_passable(db, gate.leg.passage_id, clock.time_zone, moment)
        }
      }))
}

spec fn has_gate(gates: [Gate], passage_id: Str, from: Str) -> Bool {
  any gate in gates { gate.leg.passage_id == passage_id and gate.leg.from == from }
}

// Whenever the gates would block her, even at their best, she has no route.
proof fn gates_are_hopeful(outset: Outset, goal: Str, gates: [Gate], trip: Trip) {
  require are_gates(gates, outset.db, outset.needs, outset.clock)
  require trip.start == outset.start and trip.leaves_at == outset.clock.now
  require trip.is_step_free == outset.needs.is_step_free

  claim every moment: Moment {
    if moment >= trip.leaves_at and first_chance.is_blocked(goal, gates, trip, moment) {
      not outset.at(moment).can_reach(goal)
    }
  }

  prove every moment: Moment {
    every walk: List<Leg> {
      if moment >= trip.leaves_at and outset.at(moment).is_safe(walk) {
        first_chance.may_serve(walk, gates, trip, moment)
      }
    }
  }
}
