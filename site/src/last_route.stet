// The last route that she was sent, which answers in the server's place while she has no signal.
// It's kept on every screen, and stays true to the map for as long as she has one.
import ../../share/needs { Needs }
import ../../src/guide { Directions, Itinerary, Place, Stay }
import ./as_of { warning_on_arrival }
import ./server_time

data LastRoute { itinerary: Itinerary, destination_id: Text, needs: Needs }

var last: LastRoute? = none

// ## Reading it

// Its directions at `here`, or none if it has none for her there.
pub fn directions(here: Str, destination: Place, needs: Needs) -> Directions? {
  @last?.directions(here, destination, needs)
}

fn LastRoute.directions(self, here: Str, destination: Place, needs: Needs) -> Directions? {
  claim result is none or (destination.id == @destination_id and needs == @needs)
  claim if result is some(:arrived(stay)) {
    here == destination.junction_id and identical(stay, @itinerary.stay)
  }

  // It starts with a sign that she was sent for this junction, and has what's needed to warn her.
  claim if result is some(:follow(rest)) {
    rest.steps[0].from_id == here
      and identical(rest, Itinerary { ..@itinerary, steps: rest.steps })
      and any at in 0..@itinerary.steps.size { identical(rest.steps[..], @itinerary.steps[at..]) }
  }

  if destination.id != @destination_id or needs != @needs { return none }
  Itinerary { planned_at, steps, stay } = @itinerary

  // Staff may have moved her destination since.
  if steps.last()?.next_id != destination.junction_id { return none }
  if here == destination.junction_id { return :arrived(stay) }

  at = try steps.find_where(it => it.from_id == here)
  :follow(Itinerary { planned_at, steps: steps[at..], stay })
}

// ## Replacing it

// `answer` is what the server has just told her at `here`.
pub fn take_answer(answer: Directions, here: Str, destination: Place, needs: Needs) {
  // "Arrived" brings no route, and she may yet go Back or get lost with no signal. So she keeps the
  // one that led here, unless it would leave her with a warning that's out of date.
  kept = directions(here, destination, needs)
  if answer is :arrived(fresh) and kept is some(:arrived(stay)) and warn_alike(stay, fresh) {
    return
  }

  replace_with(answer, destination.id, needs)
}

fn warn_alike(first: Stay, second: Stay) -> Bool {
  now = server_time.now else return false
  warning_on_arrival(now, first) == warning_on_arrival(now, second)
}

// An answer with no sign shows that her route no longer agrees with the map.
fn replace_with(answer: Directions, destination_id: Str, needs: Needs) {
  :follow(itinerary) = answer else return forget()
  @last = LastRoute { itinerary, destination_id, needs }
}

pub fn forget() { @last = none }

// ## Rechecking it

// While she has a sign and a signal, a new route comes sooner than this.
const recheck_after = 3s

pub view KeepRouteTrue() {
  var needs_recheck = false
  live planned_at = @last?.itinerary.planned_at

  task wait_for_newer_route {
    restart on @planned_at

    @needs_recheck = false
    await sleep(recheck_after)
    @needs_recheck = true
  }

  if @needs_recheck and @last is some(route) { <Recheck route={route}/> }
}

view Recheck(route: LastRoute) {
  live sent = Server.guide.recheck(
    route.itinerary.planned_at,
    route.itinerary.steps[0].from_id,
    route.destination_id,
    route.needs,
  )

  task take_recheck {
    restart on @sent

    if @sent is some(answer) { replace_with(answer, route.destination_id, route.needs) }
  }
}
