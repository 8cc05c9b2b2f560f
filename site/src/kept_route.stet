// Keeps her last route on every screen, and true to the map for as long as she has a signal.
import ../../share/needs { Needs }
import ../../src/guide { Directions }
import ./last_route { LastRoute }

// While she has a sign and a signal, a new route comes sooner than this.
const recheck_after = 3s

pub var last: LastRoute? = none

// Any answer but a sign shows that her route no longer agrees with the map.
pub fn keep(sent: Directions, destination_id: Str, needs: Needs) {
  @last = if sent is :follow(itinerary) {
    LastRoute { itinerary, destination_id, needs }
  } else {
    none
  }
}

pub fn forget() { @last = none }

pub view KeepRouteTrue() {
  var is_due = false
  live planned_at = @last?.itinerary.planned_at

  task wait_until_due {
    restart on @planned_at

    @is_due = false
    await sleep(recheck_after)
    @is_due = true
  }

  if @is_due and @last is some(route) { <Recheck route={route}/> }
}

view Recheck(route: LastRoute) {
  live sent = Server.guide.recheck(
    route.itinerary.planned_at,
    route.itinerary.steps[0].from_id,
    route.destination_id,
    route.needs,
  )

  task take_answer {
    restart on @sent

    if @sent is some(directions) { keep(directions, route.destination_id, route.needs) }
  }
}
