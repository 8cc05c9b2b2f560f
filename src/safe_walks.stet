// What a visitor may be asked to walk, said of the saved passages. The claims in routing.stet and
// guide.stet go by these definitions, which never run, and which call none of the code they judge.
import ../share/hours { ms_in_a_week }
import ../share/needs { Needs }
import ./calendar { is_passable }
import ./mall_clock { MallClock, is_in_coming_week, shown_at }
import ./planner { Leg, Route, length_of, stop_after }
import ./state { Passage, State }

// A visitor who is about to set off from the junction `start`, at the clock's moment.
pub spec data Outset { db: State, start: Str, needs: Needs, clock: MallClock }

// The same visitor, if she waits where she is until `now`.
pub spec fn Outset.at(self, now: Moment) -> Outset {
  Outset { ..self, clock: MallClock { ..@clock, now } }
}

// The same visitor, once she has walked for that many minutes to `goal`.
pub spec fn Outset.arriving(self, goal: Str, minutes: Int) -> Outset {
  Outset { ..@at(@clock.now + 1m * minutes), start: goal }
}

// The same visitor, if she already stood at the far end of these legs.
pub spec fn Outset.past(self, legs: [Leg]) -> Outset {
  Outset { ..self, start: stop_after(legs, @start) }
}

// The same visitor, if she didn't mind stairs.
pub spec fn Outset.with_stairs(self) -> Outset {
  Outset { ..self, needs: Needs { ..@needs, is_step_free: false } }
}

// A leg's `closes_at` is only the planner's note, so this doesn't look at it.
pub spec fn Outset.is_safe(self, walk: [Leg]) -> Bool {
  every i, leg in walk {
    leg.from == stop_after(walk[..i], @start)
      and @db.passages.row(leg.passage_id) is some(passage)
      and is_along(leg, passage, @needs)
      and not (@needs.is_step_free and passage.has_stairs)
      and stays_open(@db, leg.passage_id, @clock, length_of(walk[..i + 1]))
  }
}

// Whether the leg is this passage, from either end, at her pace.
pub spec fn is_along(leg: Leg, passage: Passage, needs: Needs) -> Bool {
  (first, second) = (passage.first.junction_id, passage.second.junction_id)
  extra = if needs.has_extra_time { Int(passage.minutes).ceil_div(2) } else { 0 }
  ((leg.from == first and leg.to == second) or (leg.from == second and leg.to == first))
    and leg.minutes == passage.minutes + extra
    and leg.has_stairs == passage.has_stairs
}

// Whether it's open at every moment from now until that many minutes are up, including the last.
pub spec fn stays_open(db: State, passage_id: Str, clock: MallClock, minutes: Int) -> Bool {
  db.passages.row(passage_id)?.is_shut == false and every moment: Moment {
    if 0 <= moment.micros() - clock.now.micros() <= 60_000_000 * minutes {
      is_passable(db, passage_id, clock.time_zone, moment)
    }
  }
}

pub spec fn Outset.is_way_to(self, goal: Str, walk: [Leg]) -> Bool {
  @is_safe(walk) and stop_after(walk, @start) == goal
}

pub spec fn Outset.can_reach(self, goal: Str) -> Bool {
  any walk: List<Leg> { @is_way_to(goal, walk) }
}

pub spec fn Outset.can_reach_any(self, goals: [Text]) -> Bool {
  any goal in goals { @can_reach(goal) }
}

// Whether every safe walk to `goal` takes at least this long.
pub spec fn Outset.takes_at_least(self, minutes: Int, goal: Str) -> Bool {
  every walk: List<Leg> {
    if @is_way_to(goal, walk) { length_of(walk) >= minutes }
  }
}

// Each route is a safe walk to the junction that it's filed under. Wherever any safe walk leads,
// there's a route that's at least as quick.
pub spec fn Outset.are_quickest(self, routes: Map<Text, Route>) -> Bool {
  (every goal, route in routes {
    @is_way_to(goal, route.legs) and route.minutes == length_of(route.legs)
  })
    and every walk: List<Leg> {
      if @is_safe(walk) {
        routes.get(stop_after(walk, @start)) is some(route) and route.minutes <= length_of(walk)
      }
    }
}

// Whether the walk is safe if she sets off at any moment before `deadline`, and isn't at that one.
// With no deadline, she may wait for ever.
pub spec fn Outset.is_deadline(self, deadline: Moment?, walk: [Leg]) -> Bool {
  (deadline is not some(too_late) or too_late > @clock.now) and every moment: Moment {
    if moment >= @clock.now and (deadline is not some(last) or moment <= last) {
      @at(moment).is_safe(walk) == (deadline != moment)
    }
  }
}

// Whether `chance` is the first moment at which she could set off for `goal`, and comes within the
// week. With no chance, there's no such moment in the coming week.
pub spec fn Outset.is_next_chance(self, chance: Moment?, goal: Str) -> Bool {
  first = chance else return every moment: Moment {
    if moment >= @clock.now and is_in_coming_week(moment, @clock) {
      not @at(moment).can_reach(goal)
    }
  }

  first > @clock.now
    and shown_at(@clock.time_zone, first) < shown_at(@clock.time_zone, @clock.now) + ms_in_a_week
    and @at(first).can_reach(goal)
    and @is_stuck_until(first, goal)
}

pub spec fn Outset.is_stuck_until(self, end: Moment, goal: Str) -> Bool {
  every moment: Moment {
    if @clock.now <= moment < end { not @at(moment).can_reach(goal) }
  }
}
