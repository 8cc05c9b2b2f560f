// Finds how long a visitor who has no route must wait, at the least. Like the planner, it knows
// nothing of the store or of clocks.
//
// A week has thousands of openings, which is too many to plan a route at each. So this hopes for
// the best, and has each leg stay open for good once it has opened. If even that gives her no route
// before some moment, every opening until then can be passed over, and it takes just one search.
import ./planner { Leg, Trip, length_of, may_take, stop_after }

// A leg, and the next moment at which it may open.
pub data Gate { leg: Leg, opens_at: Moment }

// The least minutes to each junction that she might reach.
type Reach = Map<Text, Int>

// Whether she could take this walk at that moment, if each gate that had opened stayed open.
pub spec fn may_serve(walk: [Leg], gates: [Gate], trip: Trip, moment: Moment) -> Bool {
  every i, leg in walk {
    leg.from == stop_after(walk[..i], trip.start) and any gate in gates {
      gate.leg.from == leg.from
        and gate.leg.to == leg.to
        and gate.leg.minutes == leg.minutes
        and may_pass(gate, trip, length_of(walk[..i + 1]), moment)
    }
  }
}

pub spec fn is_blocked(goal: Str, gates: [Gate], trip: Trip, moment: Moment) -> Bool {
  every walk: List<Leg> {
    if may_serve(walk, gates, trip, moment) { stop_after(walk, trip.start) != goal }
  }
}

// The first moment, from when the trip leaves, at which she might have a route. It's none if no
// opening would give her one.
pub fn blocked_until(goal: Str, gates: [Gate], trip: Trip) -> Moment? {
  proved require every gate in gates { gate.opens_at > trip.leaves_at }
  claim result is not some(end) or end >= trip.leaves_at
  claim every moment: Moment {
    if moment >= trip.leaves_at and (result is not some(end) or moment < end) {
      is_blocked(goal, gates, trip, moment)
    }
  }

  leaving = by_near_end(gates)
  var best = Reach()
  best[trip.start] = 0
  spread(edit best, trip.start, gates, leaving, trip, trip.leaves_at)
  if best.has(goal) { return trip.leaves_at }

  in_order = List.filled_by(gates.size, i => i).sorted_by(i => gates[i].opens_at)
  for i in in_order {
    gate = gates[i]
    if quicker_by(gate, best, trip, gate.opens_at) is none { continue }
    spread(edit best, gate.leg.from, gates, leaving, trip, gate.opens_at)
    if best.has(goal) { return gate.opens_at }
  }

  none
}

// The positions of the gates that lead from each junction.
fn by_near_end(gates: [Gate]) -> Map<Text, List<Int>> {
  var leaving = Map<Text, List<Int>>()
  for i, gate in gates { leaving.get_or_insert(gate.leg.from, []).push(i) }

  leaving
}

// Goes on from this junction, and from each that it brings nearer, until no gate helps.
fn spread(
  edit best: Reach,
  from: Str,
  gates: [Gate],
  leaving: Map<Text, List<Int>>,
  trip: Trip,
  moment: Moment,
) {
  var to_try = Deque<Text>()
  to_try.push_back(from)
  while to_try.pop_front() is some(junction) {
    positions = leaving.get(junction) else continue
    for i in positions {
      minutes = quicker_by(gates[i], best, trip, moment) else continue
      best[gates[i].leg.to] = minutes
      to_try.push_back(gates[i].leg.to)
    }
  }
}

// The minutes to the gate's far end, if it's a quicker way there than any that's known.
fn quicker_by(gate: Gate, best: Reach, trip: Trip, moment: Moment) -> Int? {
  minutes = (try best.get(gate.leg.from)) + gate.leg.minutes
  if best.get(gate.leg.to) is some(known) and known <= minutes { return none }
  if may_pass(gate, trip, minutes, moment) { minutes } else { none }
}

// `minutes` is how far into the trip she'd reach the gate's far end.
fn may_pass(gate: Gate, trip: Trip, minutes: Int, moment: Moment) -> Bool {
  if gate.opens_at > moment { return may_take(gate.leg, trip, minutes) }
  not (trip.is_step_free and gate.leg.has_stairs)
}
