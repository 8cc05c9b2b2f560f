// Finds how long a visitor who has no route must wait, at the least. Like the planner, it knows
// nothing of the store or of clocks.
//
// A week has thousands of openings, which is too many to plan a route at each. So this hopes for
// the best, and has each leg stay open for good once it has opened. If even that gives her no route
// before some moment, every opening until then can be passed over, and it takes just one search.
import ./planner { Leg, Trip, length_of, may_take, stop_after }

// A leg, and the next moment at which it may open.
pub data Gate { leg: Leg, opens_at: Moment }

// The least minutes to each junction that she might reach.
type Reach = Map<Text, Int>

// Whether she could take this walk at that moment, if each gate that had opened stayed open.
pub spec fn may_serve(walk: [Leg], gates: [Gate], trip: Trip, moment: Moment) -> Bool {
  every i, leg in walk {
    leg.from == stop_after(walk[..i], trip.start) and any gate in gates {
      gate.leg.from == leg.from
        and gate.leg.to == leg.to
        and gate.leg.minutes == leg.minutes
        and lets_through(gate, trip, length_of(walk[..i + 1]), moment)
    }
  }
}

pub spec fn lets_through(gate: Gate, trip: Trip, minutes: Int, moment: Moment) -> Bool {
  not (trip.is_step_free and gate.leg.has_stairs)
    and (gate.opens_at <= moment
      or gate.leg.closes_at is not some(closing)
      or trip.leaves_at.micros() + 60_000_000 * minutes < closing.micros())
}

pub spec fn is_blocked(goal: Str, gates: [Gate], trip: Trip, moment: Moment) -> Bool {
  every walk: List<Leg> {
    if may_serve(walk, gates, trip, moment) { stop_after(walk, trip.start) != goal }
  }
}

// The first moment, from when the trip leaves, at which she might have a route. It's none if no
// opening would give her one.
pub fn blocked_until(goal: Str, gates: [Gate], trip: Trip) -> Moment? {
  proved require every gate in gates { gate.opens_at > trip.leaves_at }
  claim result is not some(end) or end >= trip.leaves_at
  claim every moment: Moment {
    if moment >= trip.leaves_at and (result is not some(end) or moment < end) {
      is_blocked(goal, gates, trip, moment)
    }
  }

  leaving = by_near_end(gates)
  var best = Reach()
  best[trip.start] = 0
  spread(edit best, trip.start, gates, leaving, trip, trip.leaves_at)
  if best.has(goal) { return trip.leaves_at }

  in_order = List.filled_by(gates.size, i => i).sorted_by(i => gates[i].opens_at)
  prove every i, _ in gates { in_order.has(i) }
  for done, i in in_order {
    invariant best.get(trip.start) is some(staying) and staying <= 0 and not best.has(goal)
    invariant every it in gates { is_no_help(it, best, trip, trip.leaves_at) }
    invariant every j in in_order[..done] { is_no_help(gates[j], best, trip, gates[j].opens_at) }

    gate = gates[i]
    if quicker_by(gate, best, trip, gate.opens_at) is none { continue }
    prove every moment: Moment {
      if moment < gate.opens_at { is_blocked(goal, gates, trip, moment) }
    } by {
      prove every j, it in gates { is_no_help(it, best, trip, moment) }
      is_out_of_reach(goal, best, gates, trip, moment)
    }

    spread(edit best, gate.leg.from, gates, leaving, trip, gate.opens_at)
    if best.has(goal) { return gate.opens_at }
  }

  prove every moment: Moment { is_blocked(goal, gates, trip, moment) } by {
    prove every j, it in gates { is_no_help(it, best, trip, moment) }
    is_out_of_reach(goal, best, gates, trip, moment)
  }

  none
}

// The positions of the gates that lead from each junction.
fn by_near_end(gates: [Gate]) -> Map<Text, List<Int>> {
  claim every i, gate in gates { is_under(result, gate.leg.from, i) }

  var leaving = Map<Text, List<Int>>()
  for i, gate in gates {
    invariant every j, done in gates[..i] { is_under(leaving, done.leg.from, j) }

    leaving.get_or_insert(gate.leg.from, []).push(i)
  }

  leaving
}

// Goes on from this junction, and from each that it brings nearer, until no gate helps.
fn spread(
  edit best: Reach,
  from: Str,
  gates: [Gate],
  leaving: Map<Text, List<Int>>,
  trip: Trip,
  moment: Moment,
) {
  proved require every i, gate in gates { is_under(leaving, gate.leg.from, i) }
  claim is_no_worse(best, old best)
  claim every gate in gates {
    is_no_help(gate, best, trip, moment)
      or (gate.leg.from != from and best.get(gate.leg.from) == (old best).get(gate.leg.from))
  }

  var to_try = Deque<Text>()
  to_try.push_back(from)
  while to_try.pop_front() is some(junction) {
    invariant is_no_worse(best, old best)
    invariant every gate in gates {
      to_try.items().has(gate.leg.from)
        or is_no_help(gate, best, trip, moment)
        or (gate.leg.from != from and best.get(gate.leg.from) == (old best).get(gate.leg.from))
    }

    positions = leaving.get(junction) else continue
    for done, i in positions {
      invariant is_no_worse(best, old best)
      invariant every j, gate in gates {
        to_try.items().has(gate.leg.from)
          or positions[done..].has(j)
          or is_no_help(gate, best, trip, moment)
          or (gate.leg.from != from and best.get(gate.leg.from) == (old best).get(gate.leg.from))
      }

      minutes = quicker_by(gates[i], best, trip, moment) else continue
      best[gates[i].leg.to] = minutes
      to_try.push_back(gates[i].leg.to)
    }
  }
}

// The minutes to the gate's far end, if it's a quicker way there than any that's known.
fn quicker_by(gate: Gate, best: Reach, trip: Trip, moment: Moment) -> Int? {
  minutes = (try best.get(gate.leg.from)) + gate.leg.minutes
  if best.get(gate.leg.to) is some(known) and known <= minutes { return none }
  if may_pass(gate, trip, minutes, moment) { minutes } else { none }
}

// `minutes` is how far into the trip she'd reach the gate's far end.
fn may_pass(gate: Gate, trip: Trip, minutes: Int, moment: Moment) -> Bool {
  if gate.opens_at > moment { return may_take(gate.leg, trip, minutes) }
  not (trip.is_step_free and gate.leg.has_stairs)
}

// ## The proof

spec fn is_under(leaving: Map<Text, List<Int>>, junction: Str, position: Int) -> Bool {
  leaving.get(junction) is some(listed) and listed.has(position)
}

spec fn is_no_help(gate: Gate, best: Reach, trip: Trip, moment: Moment) -> Bool {
  if best.get(gate.leg.from) is some(near)
      and lets_through(gate, trip, near + gate.leg.minutes, moment) {
    best.get(gate.leg.to) is some(far) and far <= near + gate.leg.minutes
  }
}

spec fn is_no_worse(best: Reach, earlier: Reach) -> Bool {
  every junction: Text {
    earlier.get(junction) is not some(was) or (best.get(junction) is some(now) and now <= was)
  }
}

proof fn is_out_of_reach(goal: Str, best: Reach, gates: [Gate], trip: Trip, moment: Moment) {
  require best.get(trip.start) is some(staying) and staying <= 0 and not best.has(goal)
  require every gate in gates { is_no_help(gate, best, trip, moment) }
  claim is_blocked(goal, gates, trip, moment)

  prove every walk: List<Leg> {
    if may_serve(walk, gates, trip, moment) { best.has(stop_after(walk, trip.start)) }
  } by {
    nothing_goes_further(best, walk, gates, trip, moment)
  }
}

// Once no gate helps, no walk leads beyond what was found. This goes by induction on its legs.
proof fn nothing_goes_further(best: Reach, walk: [Leg], gates: [Gate], trip: Trip, moment: Moment) {
  require best.get(trip.start) is some(staying) and staying <= 0
  require every gate in gates { is_no_help(gate, best, trip, moment) }
  claim if may_serve(walk, gates, trip, moment) {
    best.get(stop_after(walk, trip.start)) is some(minutes) and minutes <= length_of(walk)
  }

  if walk.size > 0 {
    nothing_goes_further(best, walk[..walk.size - 1], gates, trip, moment)
  }
}
