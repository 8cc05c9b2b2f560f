// Finds how long a visitor can put off leaving, and still reach one of several goals. Like the
// planner, it knows nothing of the store or of clocks.
//
// The way that lasts longest is seldom the quickest, so the planner would have to be asked again as
// each way closed. This works back from the goals instead, and covers all the ways in one search.
import ./planner { Leg, Trip }

// For each junction that leads to a goal, the moment from which it's too late to set off from
// there. That's none if it never will be.
type Deadlines = Map<Text, Moment?>

// The first moment, from when the trip leaves, at which these legs lead her to none of the goals.
// It's none if they always will lead to one.
pub fn too_late_at(legs: [Leg], goals: [Text], trip: Trip) -> Moment? {
  arriving = by_far_end(legs)
  var best = Deadlines()
  for goal in goals { best[goal] = none }

  // Once a leg has been tried, it can only help again if its far end's deadline is put off.
  var to_try: List<Leg> = copy legs
  while not to_try.is_empty() {
    improved = improve(edit best, to_try, trip)
    to_try.clear()
    for junction in improved {
      if arriving.get(junction) is some(more) { to_try.extend(more) }
    }
  }

  best.get(trip.start) else some(trip.leaves_at)
}

fn by_far_end(legs: [Leg]) -> Map<Text, List<Leg>> {
  var arriving = Map<Text, List<Leg>>()
  for leg in legs { arriving.get_or_insert(leg.to, []).push(leg) }

  arriving
}

// Tries each leg once, and returns the junctions that got a later deadline, or their first.
fn improve(edit best: Deadlines, to_try: [Leg], trip: Trip) -> Set<Text> {
  var improved = Set<Text>()
  for leg in to_try {
    if trip.is_step_free and leg.has_stairs { continue }
    beyond = best.get(leg.to) else continue
    deadline = deadline_by(leg, beyond)
    if not is_later(deadline, best.get(leg.from) else some(trip.leaves_at)) { continue }

    best[leg.from] = deadline
    _ = improved.add(leg.from)
  }

  improved
}

// She has to be through the leg before it closes, and before the deadline at its far end.
fn deadline_by(leg: Leg, beyond: Moment?) -> Moment? {
  through_before = if is_later(beyond, leg.closes_at) { leg.closes_at } else { beyond }
  through_before.map(it => it - 1m * leg.minutes)
}

fn is_later(deadline: Moment?, other: Moment?) -> Bool {
  earlier = other else return false
  deadline is not some(later) or later > earlier
}
