// Finds how long a visitor can put off leaving, and still reach one of several goals. Like the
// planner, it knows nothing of the store or of clocks.
//
// The way that lasts longest is seldom the quickest, so the planner would have to be asked again as
// each way closed. This works back from the goals instead, and covers all the ways in one search.
import ./planner { Leg, Trip, is_walkable, stop_after }

// For each junction that leads to a goal, the moment from which it's too late to set off from
// there. That's none if it never will be.
type Deadlines = Map<Text, Moment?>

pub spec fn leads_to_any(goals: [Text], legs: [Leg], trip: Trip) -> Bool {
  any walk: List<Leg> {
    is_walkable(walk, legs, trip) and goals.has(stop_after(walk, trip.start))
  }
}

// The first moment, from when the trip leaves, at which these legs lead her to none of the goals.
// It's none if they always will lead to one.
pub fn too_late_at(legs: [Leg], goals: [Text], trip: Trip) -> Moment? {
  claim result is not some(too_late) or too_late >= trip.leaves_at
  claim if result == trip.leaves_at { not leads_to_any(goals, legs, trip) }
  claim every moment: Moment {
    if moment >= trip.leaves_at and (result is not some(too_late) or moment < too_late) {
      leads_to_any(goals, legs, Trip { ..trip, leaves_at: moment })
    }
  }

  arriving = by_far_end(legs)
  var best = Deadlines()
  for i, goal in goals {
    invariant every junction, deadline in best { goals.has(junction) and deadline is none }
    invariant every done in goals[..i] { best.get(done) is some(none) }

    best[goal] = none
  }

  prove every start in goals {
    every leaves_at: Moment { is_trail([], goals, legs, Trip { ..trip, start, leaves_at }) }
  }

  // Once a leg has been tried, it can only help again if its far end's deadline is put off.
  var to_try: List<Leg> = copy legs
  while not to_try.is_empty() {
    invariant is_sound(best, legs, goals, trip)
    invariant every leg in to_try { legs.has(leg) }
    invariant every leg in legs { to_try.has(leg) or is_no_help(leg, best, trip) }

    improved = improve(edit best, to_try, trip, proof_only(legs), proof_only(goals))
    to_try = legs_into(improved, arriving)
  }

  prove every walk: List<Leg> {
    if is_walkable(walk, legs, trip) and goals.has(stop_after(walk, trip.start)) {
      is_in_time(best, trip.start, trip.leaves_at)
    }
  } by {
    nothing_lasts_longer(best, walk, legs, goals, trip, trip)
  }

  best.get(trip.start) else some(trip.leaves_at)
}

fn by_far_end(legs: [Leg]) -> Map<Text, List<Leg>> {
  claim every junction: Text {
    every leg: Leg {
      is_under(result, junction, leg) == (legs.has(leg) and leg.to == junction)
    }
  }

  var arriving = Map<Text, List<Leg>>()
  for i, leg in legs {
    invariant every junction: Text {
      every it: Leg {
        is_under(arriving, junction, it) == (legs[..i].has(it) and it.to == junction)
      }
    }

    arriving.get_or_insert(leg.to, []).push(leg)
  }

  arriving
}

fn legs_into(junctions: Set<Text>, arriving: Map<Text, List<Leg>>) -> List<Leg> {
  claim every leg in result {
    any junction: Text { is_under(arriving, junction, leg) }
  }

  claim every leg: Leg {
    if junctions.has(leg.to) and is_under(arriving, leg.to, leg) { result.has(leg) }
  }

  var found = List<Leg>()
  for junction in junctions {
    invariant every leg in found {
      any done: Text { is_under(arriving, done, leg) }
    }

    invariant every leg: Leg {
      if junctions.has(leg.to) and not _rest.has(leg.to) and is_under(arriving, leg.to, leg) {
        found.has(leg)
      }
    }

    if arriving.get(junction) is some(more) { found.extend(more) }
  }

  found
}

// Tries each leg once, and returns the junctions that got a later deadline, or their first.
fn improve(
  edit best: Deadlines,
  to_try: [Leg],
  trip: Trip,
  legs: ProofOnly<[Leg]>,
  goals: ProofOnly<[Text]>,
) -> Set<Text> {
  proved require legs.size <= Size.max_items()
  proved require is_sound(best, legs, goals, trip) and every leg in to_try { legs.has(leg) }
  proved require every leg in legs { to_try.has(leg) or is_no_help(leg, best, trip) }
  claim is_sound(best, legs, goals, trip)
  claim every leg in legs { result.has(leg.to) or is_no_help(leg, best, trip) }

  var improved = Set<Text>()
  for i, leg in to_try {
    invariant is_sound(best, legs, goals, trip)
    invariant every it in legs {
      to_try[i..].has(it) or improved.has(it.to) or is_no_help(it, best, trip)
    }

    if trip.is_step_free and leg.has_stairs { continue }
    beyond = best.get(leg.to) else continue
    deadline = deadline_by(leg, beyond)
    if not is_later(deadline, best.get(leg.from) else some(trip.leaves_at)) { continue }

    prove every moment: Moment {
      if moment >= trip.leaves_at and is_later(deadline, moment) {
        has_trail(goals, legs, Trip { ..trip, start: leg.from, leaves_at: moment })
      }
    } by {
      leads_on(leg, legs, goals, Trip { ..trip, start: leg.from, leaves_at: moment })
    }

    best[leg.from] = deadline
    _ = improved.add(leg.from)
  }

  improved
}

// She has to be through the leg before it closes, and before the deadline at its far end.
fn deadline_by(leg: Leg, beyond: Moment?) -> Moment? {
  through_before = if is_later(beyond, leg.closes_at) { leg.closes_at } else { beyond }
  through_before.map(it => it - 1m * leg.minutes)
}

fn is_later(deadline: Moment?, other: Moment?) -> Bool {
  earlier = other else return false
  deadline is not some(later) or later > earlier
}

// ## The proof

spec fn is_under(arriving: Map<Text, List<Leg>>, junction: Str, leg: Leg) -> Bool {
  arriving.get(junction) is some(listed) and listed.has(leg)
}

spec fn is_in_time(best: Deadlines, junction: Str, moment: Moment) -> Bool {
  best.get(junction) is some(deadline) and is_later(deadline, moment)
}

// A trail takes no leg twice, which shows that it's short enough to be a List.
spec fn is_trail(walk: [Leg], goals: [Text], legs: [Leg], trip: Trip) -> Bool {
  is_walkable(walk, legs, trip)
    and goals.has(stop_after(walk, trip.start))
    and walk.all_distinct(it => it)
}

spec fn has_trail(goals: [Text], legs: [Leg], trip: Trip) -> Bool {
  any walk: List<Leg> { is_trail(walk, goals, legs, trip) }
}

spec fn is_sound(best: Deadlines, legs: [Leg], goals: [Text], trip: Trip) -> Bool {
  (every goal in goals { best.get(goal) is some(none) })
    and (every _, deadline in best { is_later(deadline, trip.leaves_at) })
    and every start: Text {
      every leaves_at: Moment {
        if leaves_at >= trip.leaves_at and is_in_time(best, start, leaves_at) {
          has_trail(goals, legs, Trip { ..trip, start, leaves_at })
        }
      }
    }
}

spec fn is_no_help(leg: Leg, best: Deadlines, trip: Trip) -> Bool {
  if best.get(leg.to) is some(beyond) and not (trip.is_step_free and leg.has_stairs) {
    not is_later(deadline_by(leg, beyond), best.get(leg.from) else some(trip.leaves_at))
  }
}

// What's left of a trip that begins with this leg.
spec fn rest_of(trip: Trip, leg: Leg) -> Trip {
  Trip { ..trip, start: leg.to, leaves_at: trip.leaves_at + 1m * leg.minutes }
}

proof fn leads_on(leg: Leg, legs: [Leg], goals: [Text], trip: Trip) {
  require legs.size <= Size.max_items()
  require is_walkable([leg], legs, trip) and has_trail(goals, legs, rest_of(trip, leg))
  claim has_trail(goals, legs, trip)

  prove every rest: List<Leg> {
    if is_trail(rest, goals, legs, rest_of(trip, leg)) { has_trail(goals, legs, trip) }
  } by {
    if rest.find(leg) is some(again) {
      prove is_trail(rest[again..], goals, legs, trip)
    } else {
      prove is_trail([leg] + rest, goals, legs, trip)
      pigeonhole([leg] + rest, it => it, legs)
    }
  }
}

// Once no leg helps, no walk can set off after the deadline that was found. This goes by induction
// on its legs.
proof fn nothing_lasts_longer(
  best: Deadlines,
  walk: [Leg],
  legs: [Leg],
  goals: [Text],
  trip: Trip,
  later: Trip,
) {
  require every goal in goals { best.get(goal) is some(none) }
  require every leg in legs { is_no_help(leg, best, trip) }
  require later.leaves_at >= trip.leaves_at and later.is_step_free == trip.is_step_free
  require is_walkable(walk, legs, later) and goals.has(stop_after(walk, later.start))
  claim is_in_time(best, later.start, later.leaves_at)

  if walk.size > 0 {
    nothing_lasts_longer(best, walk[1..], legs, goals, trip, rest_of(later, walk[0]))
  }
}
