// What a visitor asks, without signing in. Nothing is saved about her. Her page says where she is
// and what she needs with each question, and each answer is planned afresh from there and then.
import calls
import time { Date, TimeOfDay }
import server/backend { Now }
import ../share/getting_out { ShutIn, Warning, warning_for }
import ../share/kinds { Kind }
import ../share/needs { Needs }
import ./junctions
import ./mall
import ./mall_clock { MallClock }
import ./planner { Leg, Route, length_of }
import ./right_directions {
  are_least_minutes, are_steps_of, begins, exit_at, has_all_junctions, is_first_shut_in,
  is_harmless, is_mall_clock, is_nearest_exit, is_right, is_true_stay,
}
import ./routing
import ./safe_walks { Outset }
import ./state { Passage, State }

// A storefront as a visitor sees it, which leaves out who keeps it.
pub data Place { key id: Text, name: Text, looks: Text, kind: Kind, junction_id: Text }

export query places(db: State) -> List<Place> by anyone {
  db.storefronts.all_by(it => it.name).map(row => {
    state.Storefront { name, looks, kind, junction_id, .. } = row.value()
    Place { id: row.key(), name, looks, kind, junction_id }
  })
}

// The server's clock, read no earlier than when her phone's showed `asked_at`.
pub data Reading { asked_at: Moment, server_time: Moment }

// Her page tells the time by this.
export query read_clock(now: Now, asked_at: Moment) -> Reading by anyone {
  Reading { asked_at, server_time: now }
}

// How many minutes it takes to reach each junction that she can, by its id.
export query minutes_from(
  db: State,
  now: Now,
  here: Text,
  needs: Needs,
) -> Map<Text, Int> by anyone {
  claim succeeds and any clock: MallClock {
    is_mall_clock(clock, db, now)
      and are_least_minutes(result, Outset { db, start: here, needs, clock })
  }

  minutes_at(db, mall.clock(db, now), here, needs)
}

fn minutes_at(db: State, clock: MallClock, here: Str, needs: Needs) -> Map<Text, Int> {
  claim are_least_minutes(result, Outset { db, start: here, needs, clock })

  routes = routing.routes_from(db, here, needs, clock)
  var minutes = Map<Text, Int>()
  for junction_id, route in routes { minutes[junction_id] = route.minutes }

  prove every goal: Text { minutes.get(goal) == routes.get(goal)?.minutes }
  minutes
}

pub type Directions =
  | follow(Itinerary)
  | arrived(Stay)
  | no_route(NoRoute)
  | unknown_start  // Staff have removed the junction where she was.
  | unknown_destination

// Her whole route. She's shown only its first step, and the others are for if she loses her signal.
pub data Itinerary { planned_at: Moment, steps: Steps, stay: Stay }

pub type Steps = List<Step> where not it.is_empty()

// The sign to follow from the junction `from_id`, and a summary of what's left from there.
pub data Step {
  from_id: Text,
  passage_id: Text,
  sign: Text,
  minutes: Int,
  has_stairs: Bool,
  next_id: Text,
  next_name: Text,
  signs_left: Int,
  minutes_left: Int,
  has_stairs_later: Bool,
  deadline: Deadline?,
}

// When it will be too late to set off. The mall's clocks then show `at`, and the server's `moment`.
pub data Deadline { at: TimeOfDay, moment: Moment }

// What she's told about getting out of her destination. The warning is for if she arrives as
// planned, and her phone works out another from `shut_in` if she's later.
pub data Stay { warning: Warning?, shut_in: ShutIn? }

// `shut_in` is exact for this long after her arrival. Beyond that it may be too early, since
// looking further would slow every sign.
const foresight = 2h

// When she'll next have a route. `today` is the mall's date, which her phone's may not be.
pub data Opening { date: Date, at: TimeOfDay, today: Date }

pub data NoRoute {
  opening: Opening?,
  is_open_with_stairs: Bool,
  nearest_exit_id: Text?,
  is_shut_in: Bool,
}

export query directions(
  db: State,
  now: Now,
  here: Text,
  destination_id: Text,
  needs: Needs,
) -> Directions by anyone {
  // State.invariants keeps every passage's junctions on the map, so she always gets an answer.
  claim if has_all_junctions(db) { succeeds }
  claim if succeeds {
    any clock: MallClock {
      is_mall_clock(clock, db, now)
        and is_right(result, Outset { db, start: here, needs, clock }, destination_id)
    }
  }

  directions_at(db, mall.clock(db, now), here, destination_id, needs)
}

// What she'd have been told at `planned_at`, on the map as it now is. So it's the same route unless
// staff have changed something. A moment that's still to come counts as now, or anyone could look
// up the closures that are planned.
export query recheck(
  db: State,
  now: Now,
  planned_at: Moment,
  here: Text,
  destination_id: Text,
  needs: Needs,
) -> Directions by anyone {
  claim if has_all_junctions(db) and planned_at >= Moment.epoch() { succeeds }
  claim if succeeds {
    any clock: MallClock {
      is_mall_clock(clock, db, min(planned_at, now))
        and is_right(result, Outset { db, start: here, needs, clock }, destination_id)
    }
  }

  if planned_at < Moment.epoch() { fail calls.invalid("No route was planned that long ago.") }
  directions_at(db, mall.clock(db, min(planned_at, now)), here, destination_id, needs)
}

fn directions_at(
  db: State,
  clock: MallClock,
  here: Str,
  destination_id: Str,
  needs: Needs,
) -> Directions {
  claim if succeeds {
    is_right(result, Outset { db, start: here, needs, clock }, destination_id)
  }

  claim if has_all_junctions(db) { succeeds }

  // is_right implies this. It's claimed as well since it states the harm of each sign directly, so
  // it would catch a slip in what is_right means by a safe walk.
  claim if succeeds and result is :follow(itinerary) {
    itinerary.steps[0].from_id == here
      and every step in itinerary.steps { is_harmless(step, db, needs, clock) }
  }

  destination = db.storefronts.get(destination_id) else return :unknown_destination
  if not db.junctions.has(here) { return :unknown_start }
  goal = destination.junction_id
  if here == goal { return :arrived(stay_at(db, goal, needs, clock)) }

  spec outset = Outset { db, start: here, needs, clock }
  routes = routing.routes_from(db, here, needs, clock)
  if routes.get(goal) is some(route) {
    arrival = MallClock { ..clock, now: clock.now + 1m * route.minutes }
    return :follow(Itinerary {
      planned_at: clock.now,
      steps: steps_along(db, route.legs, clock, proof_only(outset)),
      stay: stay_at(db, goal, needs, arrival),
    })
  }

  with_stairs = Needs { ..needs, is_step_free: false }
  doors = mall.doors(db)
  :no_route(NoRoute {
    opening: routing.next_chance(db, here, goal, needs, clock).map(it => Opening {
      date: clock.date_at(it),
      at: clock.time_at(it),
      today: clock.date_at(clock.now),
    }),
    is_open_with_stairs: routing.has_route(db, here, goal, with_stairs, clock),
    nearest_exit_id: nearest_exit(db, routes, proof_only(outset)),
    is_shut_in: not doors.is_empty() and not doors.any(door => routes.has(door)),
  })
}

fn stay_at(db: State, goal: Str, needs: Needs, arrival: MallClock) -> Stay {
  claim is_true_stay(result, Outset { db, start: goal, needs, clock: arrival })

  first = shut_in_at(db, goal, needs, arrival)
  shut_in = first.map(it => ShutIn { at: arrival.time_at(it), moment: it })
  Stay { warning: warning_for(arrival.now, shut_in), shut_in }
}

fn shut_in_at(db: State, goal: Str, needs: Needs, arrival: MallClock) -> Moment? {
  claim is_first_shut_in(result, Outset { db, start: goal, needs, clock: arrival }, foresight)

  doors = mall.doors(db)
  if doors.is_empty() { return none }
  routing.first_cut_off(db, goal, doors, needs, arrival, arrival.now + foresight)
}

fn steps_along(db: State, walk: [Leg], clock: MallClock, outset: ProofOnly<Outset>) -> Steps {
  proved require identical(outset.db, db) and identical(outset.clock, clock)
  proved require outset.is_safe(walk) and every leg in walk { routing.is_timed(leg, db, clock) }
  claim if has_all_junctions(db) { succeeds }
  claim if succeeds { are_steps_of(result, walk, outset) }

  var steps = List<Step>()
  for i in 0..walk.size {
    steps.push(first_step(db, walk[i..], clock, proof_only(outset.past(walk[..i]))))
  }

  steps
}

fn first_step(db: State, walk: [Leg], clock: MallClock, outset: ProofOnly<Outset>) -> Step {
  proved require identical(outset.db, db) and identical(outset.clock, clock)
  proved require outset.is_safe(walk) and every leg in walk { routing.is_timed(leg, db, clock) }
  claim if has_all_junctions(db) { succeeds }
  claim if succeeds { begins(result, walk, outset) }

  spare = routing.time_to_spare(walk, clock.now)
  proof routing.least_slack_is_deadline(spare, walk, outset)
  too_late = spare.map(it => clock.now + it)
  leg = walk[0]
  passage = db.passages.get(leg.passage_id) else panic("a leg is made from a passage")
  Step {
    from_id: leg.from,
    passage_id: leg.passage_id,
    sign: sign_from(leg.from, passage),
    minutes: leg.minutes,
    has_stairs: leg.has_stairs,
    next_id: leg.to,
    next_name: junctions.find(db, leg.to).name,
    signs_left: walk.size,
    minutes_left: walk.sum(it => Int(it.minutes)),
    has_stairs_later: walk[1..].any(later => later.has_stairs),
    deadline: too_late.map(it => Deadline { at: clock.time_at(it), moment: it }),
  }
}

fn sign_from(junction_id: Str, passage: Passage) -> Text {
  if passage.first.junction_id == junction_id { passage.first.sign } else { passage.second.sign }
}

fn nearest_exit(db: State, routes: Map<Text, Route>, outset: ProofOnly<Outset>) -> Text? {
  proved require identical(outset.db, db) and outset.are_quickest(routes)
  claim is_nearest_exit(result, outset)

  all_storefronts = db.storefronts.all().to_list()
  exits = all_storefronts.filter(((_, it)) => it.kind is :exit and routes.has(it.junction_id))
  prove every key: Text {
    if db.storefronts.row(key) is some(it) and it.kind is :exit and routes.has(it.junction_id) {
      exits.has((key, it))
    }
  }

  (id, nearest) = try exits.min_by(((_, it)) => routes[it.junction_id].minutes)
  spec route = routes[nearest.junction_id]
  prove every other_id: Text {
    if exit_at(db, other_id) is some(other) { outset.takes_at_least(length_of(route.legs), other) }
  }

  id
}
