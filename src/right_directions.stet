// What it means for an answer to a visitor to be right. The claims in guide.stet go by these
// definitions, which never run, and which call none of the code they judge.
import tzdata
import ../share/getting_out { ShutIn, Warning }
import ../share/needs { Needs }
import ./guide { Deadline, Directions, Itinerary, Opening, Stay, Step }
import ./mall_clock { MallClock }
import ./planner { Leg, length_of }
import ./safe_walks { Outset }
import ./state { End, State }

// Whether all of this answer is true, for a visitor who wants that storefront.
pub spec fn is_right(directions: Directions, outset: Outset, destination_id: Str) -> Bool {
  destination =
    outset.db.storefronts.row(destination_id) else return directions is :unknown_destination
  if outset.db.junctions.row(outset.start) is none { return directions is :unknown_start }
  goal = destination.junction_id
  if outset.start == goal {
    return directions is :arrived(stay) and is_true_stay(stay, outset)
  }

  match directions {
    :follow(itinerary) => is_quickest_way(itinerary, outset, goal)
    :no_route(why) => not outset.can_reach(goal)
      and is_true_opening(why.opening, outset, goal)
      and why.is_open_with_stairs == outset.with_stairs().can_reach(goal)
      and is_nearest_exit(why.nearest_exit_id, outset)
      and why.is_shut_in == is_shut_in(outset)
    else => false
  }
}

spec fn is_quickest_way(itinerary: Itinerary, outset: Outset, goal: Str) -> Bool {
  minutes = itinerary.steps[0].minutes_left
  itinerary.planned_at == outset.clock.now
    and outset.takes_at_least(minutes, goal)
    and (any walk: List<Leg> {
      outset.is_way_to(goal, walk) and are_steps_of(itinerary.steps, walk, outset)
    })
    and is_true_stay(itinerary.stay, outset.arriving(goal, minutes))
}

// Whether there's a step for each of the walk's legs, as true as if she stood at its junction.
pub spec fn are_steps_of(steps: [Step], walk: [Leg], outset: Outset) -> Bool {
  steps.size == walk.size
    and every i, step in steps { begins(step, walk[i..], outset.past(walk[..i])) }
}

// Whether the step is this walk's first, and all that it says of the rest is true.
pub spec fn begins(step: Step, walk: [Leg], outset: Outset) -> Bool {
  leg = walk.first() else return false
  passage = outset.db.passages.row(leg.passage_id) else return false
  step.from_id == outset.start
    and step.passage_id == leg.passage_id
    and (points_along(step, outset.start, passage.first, passage.second)
      or points_along(step, outset.start, passage.second, passage.first))
    and outset.db.junctions.row(step.next_id)?.name == step.next_name
    and step.minutes == leg.minutes
    and step.has_stairs == passage.has_stairs
    and step.signs_left == walk.size
    and step.minutes_left == length_of(walk)
    and step.has_stairs_later == (any later in walk[1..] { later.has_stairs })
    and is_true_deadline(step.deadline, walk, outset)
}

spec fn points_along(step: Step, here: Str, near: End, far: End) -> Bool {
  near.junction_id == here and near.sign == step.sign and far.junction_id == step.next_id
}

spec fn is_true_deadline(told: Deadline?, walk: [Leg], outset: Outset) -> Bool {
  deadline = told else return outset.is_deadline(none, walk)
  outset.is_deadline(deadline.moment, walk)
    and mall_clock.shows(outset.clock.time_zone, deadline.moment, deadline.at)
}

spec fn is_true_opening(told: Opening?, outset: Outset, goal: Str) -> Bool {
  opening = told else return outset.is_next_chance(none, goal)
  any moment: Moment {
    outset.is_next_chance(moment, goal)
      and mall_clock.shows(outset.clock.time_zone, moment, opening.at)
      and mall_clock.shows_date(outset.clock.time_zone, moment, opening.date)
      and mall_clock.shows_date(outset.clock.time_zone, outset.clock.now, opening.today)
  }
}

// Whether it's an exit that she can reach as soon as any other. With none, she can't reach any.
pub spec fn is_nearest_exit(told: Text?, outset: Outset) -> Bool {
  exit_id = told else return every id: Text {
    if exit_at(outset.db, id) is some(junction_id) { not outset.can_reach(junction_id) }
  }

  nearest = exit_at(outset.db, exit_id) else return false
  any walk: List<Leg> {
    outset.is_way_to(nearest, walk) and every id: Text {
      if exit_at(outset.db, id) is some(other) { outset.takes_at_least(length_of(walk), other) }
    }
  }
}

// The junction where this storefront stands, if it's an exit.
pub spec fn exit_at(db: State, id: Str) -> Text? {
  storefront = try db.storefronts.row(id)
  if storefront.kind is :exit { storefront.junction_id } else { none }
}

// Whether an exit or a station stands at this junction.
pub spec fn is_door(db: State, junction_id: Str) -> Bool {
  any id: Text {
    db.storefronts.row(id) is some(it)
      and it.junction_id == junction_id
      and it.kind is :exit | :station
  }
}

pub spec fn has_way_out(outset: Outset) -> Bool {
  any door: Text { is_door(outset.db, door) and outset.can_reach(door) }
}

// A map with no exit and no station doesn't say how anyone leaves, so nobody counts as shut in.
pub spec fn is_shut_in(outset: Outset) -> Bool {
  not has_way_out(outset) and any door: Text { is_door(outset.db, door) }
}

pub spec fn is_true_stay(stay: Stay, arrival: Outset) -> Bool {
  is_true_warning(stay.warning, arrival) and is_true_shut_in(stay.shut_in, arrival)
}

// Whether she's warned just if she'd be shut in on arrival, or up to an hour after it, and is told
// the first moment at which she would be.
spec fn is_true_warning(told: Warning?, arrival: Outset) -> Bool {
  match told {
    none => every moment: Moment {
      if is_within_an_hour(moment, arrival) { not is_shut_in(arrival.at(moment)) }
    }
    some(:no_way_out) => is_shut_in(arrival)
    some(:leave_before(at)) => any first: Moment {
      first > arrival.clock.now
        and is_within_an_hour(first, arrival)
        and mall_clock.shows(arrival.clock.time_zone, first, at)
        and is_shut_in(arrival.at(first))
        and every moment: Moment {
          if arrival.clock.now <= moment < first { has_way_out(arrival.at(moment)) }
        }
    }
  }
}

spec fn is_within_an_hour(moment: Moment, arrival: Outset) -> Bool {
  0 <= moment.micros() - arrival.clock.now.micros() <= 3_600_000_000
}

spec fn is_true_shut_in(told: ShutIn?, arrival: Outset) -> Bool {
  first = told else return is_first_shut_in(none, arrival, 2h)
  is_first_shut_in(first.moment, arrival, 2h)
    and mall_clock.shows(arrival.clock.time_zone, first.moment, first.at)
}

// Whether she has a way out from her arrival until that moment, and none then if it's within that
// long of her arrival. With no moment, she'll never be shut in.
pub spec fn is_first_shut_in(found: Moment?, arrival: Outset, within: Duration) -> Bool {
  first = found else return every moment: Moment {
    if moment >= arrival.clock.now { not is_shut_in(arrival.at(moment)) }
  }

  first >= arrival.clock.now
    and (first.micros() - arrival.clock.now.micros() > within.micros()
      or is_shut_in(arrival.at(first)))
    and every moment: Moment {
      if arrival.clock.now <= moment < first { has_way_out(arrival.at(moment)) }
    }
}

// Whether the clock is the mall's own, and shows this moment.
pub spec fn is_mall_clock(clock: MallClock, db: State, now: Moment) -> Bool {
  clock.now == now and identical(tzdata.load(db.mall.time_zone else "UTC"), some(clock.time_zone))
}

// Whether it has just the junctions that she can reach, each with its quickest walk's minutes.
pub spec fn are_least_minutes(told: Map<Text, Int>, outset: Outset) -> Bool {
  every goal: Text {
    if told.get(goal) is some(minutes) {
      outset.takes_at_least(minutes, goal)
        and any walk: List<Leg> { outset.is_way_to(goal, walk) and length_of(walk) == minutes }
    } else {
      not outset.can_reach(goal)
    }
  }
}

pub spec fn has_all_junctions(db: State) -> Bool {
  every (_, passage) in db.passages.entries() {
    db.junctions.row(passage.first.junction_id) is not none
      and db.junctions.row(passage.second.junction_id) is not none
  }
}

// ## What right directions mean for her

// Whether the sign is over a passage that's safe for her, at the end where she'll stand.
pub spec fn is_harmless(step: Step, db: State, needs: Needs, clock: MallClock) -> Bool {
  db.passages.row(step.passage_id) is some(passage)
    and not (needs.is_step_free and passage.has_stairs)
    and safe_walks.stays_open(db, step.passage_id, clock, step.minutes)
    and step.minutes >= passage.minutes
    and (points_along(step, step.from_id, passage.first, passage.second)
      or points_along(step, step.from_id, passage.second, passage.first))
}

// She's never stranded on the way, or sent round in circles. Say that she follows a sign at once,
// or before its deadline, and is no slower than it allows. Unless staff change the map, her next
// answer is then that she has arrived, or a sign that leaves her less far to go.
pub proof fn each_sign_gets_her_closer(
  outset: Outset,
  destination_id: Str,
  itinerary: Itinerary,
  sets_off: Moment,
  arrives: Moment,
  next: Directions,
) {
  spec step = itinerary.steps[0]
  spec waited = sets_off.micros() - outset.clock.now.micros()
  spec there = Outset { ..outset.at(arrives), start: step.next_id }

  require is_right(:follow(itinerary), outset, destination_id)
    and is_right(next, there, destination_id)
  require waited >= 0
  require waited == 0 or step.deadline is not some(deadline) or sets_off < deadline.moment
  require 0 <= arrives.micros() - sets_off.micros() <= 60_000_000 * step.minutes

  claim step.minutes >= 1
  claim next is :arrived(_)
    or (next is :follow(then) and then.steps[0].minutes_left <= step.minutes_left - step.minutes)

  spec goal = outset.db.storefronts.row(destination_id)?.junction_id else ""
  prove every walk: List<Leg> {
    if outset.is_way_to(goal, walk) and begins(step, walk, outset) {
      any rest: List<Leg> {
        there.is_way_to(goal, rest) and length_of(rest) == step.minutes_left - step.minutes
      }
    }
  } by {
    rest_is_safe(outset.at(sets_off), walk, arrives)
    prove there.is_way_to(goal, walk[1..])
      and length_of(walk[1..]) == step.minutes_left - step.minutes
  }
}

// She's never shut in without a word. Say that she's sent somewhere with no warning, in a mall that
// has an exit or a station, and stays for up to an hour. Unless staff change the map, there's then
// one that she can ask for, and be led to.
pub proof fn no_warning_means_she_can_leave(
  outset: Outset,
  destination_id: Str,
  itinerary: Itinerary,
  leaves: Moment,
) {
  spec goal = outset.db.storefronts.row(destination_id)?.junction_id else ""
  spec arrives = outset.clock.now + 1m * itinerary.steps[0].minutes_left
  spec there = Outset { ..outset.at(leaves), start: goal }

  require is_right(:follow(itinerary), outset, destination_id) and itinerary.stay.warning is none
  require any id: Text {
    outset.db.storefronts.row(id)?.kind is some(:exit | :station)
  }

  require outset.db.junctions.row(goal) is not none
  require arrives <= leaves <= arrives + 1h

  claim any id: Text {
    outset.db.storefronts.row(id)?.kind is some(:exit | :station) and every told: Directions {
      if is_right(told, there, id) { told is :follow(_) | :arrived(_) }
    }
  }

  prove every id: Text {
    if outset.db.storefronts.row(id) is some(it) and it.kind is :exit | :station {
      is_door(outset.db, it.junction_id)
    }
  }

  prove has_way_out(there)
}

proof fn rest_is_safe(outset: Outset, walk: [Leg], arrives: Moment) {
  require walk.size > 0 and outset.is_safe(walk)
  require 0 <= arrives.micros() - outset.clock.now.micros() <= 60_000_000 * walk[0].minutes
  claim Outset { ..outset.at(arrives), start: walk[0].to }.is_safe(walk[1..])
}
