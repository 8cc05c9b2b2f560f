// Finds the quickest routes that a visitor may take. It knows nothing of the store or of clocks.

pub type LegMinutes = Int where 1 <= it <= 90

// A passage, walked in one direction at the visitor's pace. `from` and `to` are junctions' ids.
pub data Leg {
  passage_id: Text,
  from: Text,
  to: Text,
  minutes: LegMinutes,
  has_stairs: Bool,
  closes_at: Moment?,
}

pub data Trip { start: Text, leaves_at: Moment, is_step_free: Bool }

pub data Route { legs: List<Leg>, minutes: Int }

// ## What a visitor may be asked to walk

// Each leg begins where the last one ended, has no stairs if she asked for none, and is still open
// when she reaches its far end.
pub spec fn is_walkable(walk: [Leg], legs: [Leg], trip: Trip) -> Bool {
  every i, leg in walk {
    legs.has(leg)
      and leg.from == stop_after(walk[..i], trip.start)
      and not (trip.is_step_free and leg.has_stairs)
      and (leg.closes_at is not some(closing)
        or trip.leaves_at.micros() + 60_000_000 * length_of(walk[..i + 1]) < closing.micros())
  }
}

pub spec fn stop_after(walk: [Leg], start: Str) -> Str {
  if walk.size == 0 { start } else { walk[walk.size - 1].to }
}

pub spec fn length_of(walk: [Leg]) -> Int { walk.sum(leg => Int(leg.minutes)) }

// ## The search

// Returns the quickest route to each junction that she can reach, by the junction's id.
//
// This is Bellman and Ford's method: try to extend a route by each leg in turn, until none helps.
// Passages only ever close during a trip, so being early at a junction never costs her a way on.
pub fn quickest_routes(legs: [Leg], trip: Trip) -> Map<Text, Route> {
  claim every junction, route in result { leads_to(junction, route, legs, trip) }
  claim every walk: List<Leg> {
    if is_walkable(walk, legs, trip) {
      result.get(stop_after(walk, trip.start)) is some(route) and route.minutes <= length_of(walk)
    }
  }

  var best = Map<Text, Route>()
  best[trip.start] = Route { legs: [], minutes: 0 }
  loop {
    invariant is_sound(best, legs, trip)

    if not improve(edit best, legs, trip) { break }
  }

  prove every walk: List<Leg> {
    if is_walkable(walk, legs, trip) {
      best.get(stop_after(walk, trip.start)) is some(route) and route.minutes <= length_of(walk)
    }
  } by {
    nothing_is_quicker(best, walk, legs, trip)
  }

  best
}

// Tries each leg once, and returns whether any gave a quicker route.
fn improve(edit best: Map<Text, Route>, legs: [Leg], trip: Trip) -> Bool {
  proved require is_sound(best, legs, trip)
  claim is_sound(best, legs, trip)
  claim if not result {
    every leg in legs { is_no_help(leg, best, trip) }
  }

  var is_improved = false
  for i, leg in legs {
    invariant is_sound(best, legs, trip)
    invariant is_improved or every tried in legs[..i] { is_no_help(tried, best, trip) }

    route = best.get(leg.from) else continue
    minutes = route.minutes + leg.minutes
    if not may_take(leg, trip, minutes) { continue }
    if best.get(leg.to) is some(known) and known.minutes <= minutes { continue }

    proof extends(route, leg, legs, trip)
    best[leg.to] = Route { legs: route.legs + [leg], minutes }
    is_improved = true
  }

  is_improved
}

// `minutes` is how far into the trip she'd reach the leg's far end.
pub fn may_take(leg: Leg, trip: Trip, minutes: Int) -> Bool {
  if trip.is_step_free and leg.has_stairs { return false }
  closing = leg.closes_at else return true
  i128(minutes) * 60_000_000 < closing.micros() - trip.leaves_at.micros()
}

// ## The proof

spec fn leads_to(junction: Str, route: Route, legs: [Leg], trip: Trip) -> Bool {
  is_walkable(route.legs, legs, trip)
    and stop_after(route.legs, trip.start) == junction
    and route.minutes == length_of(route.legs)
}

spec fn is_sound(best: Map<Text, Route>, legs: [Leg], trip: Trip) -> Bool {
  best.get(trip.start) is some(staying)
    and staying.minutes <= 0
    and every junction, route in best { leads_to(junction, route, legs, trip) }
}

spec fn is_no_help(leg: Leg, best: Map<Text, Route>, trip: Trip) -> Bool {
  if best.get(leg.from) is some(route) and may_take(leg, trip, route.minutes + leg.minutes) {
    best.get(leg.to) is some(known) and known.minutes <= route.minutes + leg.minutes
  }
}

proof fn extends(route: Route, leg: Leg, legs: [Leg], trip: Trip) {
  require leads_to(leg.from, route, legs, trip) and legs.has(leg)
  require may_take(leg, trip, route.minutes + leg.minutes)
  claim is_walkable(route.legs + [leg], legs, trip)
}

// Once no leg helps, no walk beats the routes that were found. This goes by induction on its legs.
proof fn nothing_is_quicker(best: Map<Text, Route>, walk: [Leg], legs: [Leg], trip: Trip) {
  require is_sound(best, legs, trip)
  require every leg in legs { is_no_help(leg, best, trip) }
  claim if is_walkable(walk, legs, trip) {
    best.get(stop_after(walk, trip.start)) is some(route) and route.minutes <= length_of(walk)
  }

  if walk.size > 0 { nothing_is_quicker(best, walk[..walk.size - 1], legs, trip) }
}
