// Keeps her last route true to the map, for as long as she has a signal.
import ../../src/guide
import ./last_route { LastRoute }

// While she has a sign and a signal, a new route comes sooner than this.
const recheck_after = 3s

pub view KeepRouteTrue(edit route: LastRoute?) {
  var is_due = false
  live planned_at = @route?.first.planned_at

  task wait_until_due {
    restart on @planned_at

    @is_due = false
    await sleep(recheck_after)
    @is_due = true
  }

  if @is_due and @route is some(kept) { <Recheck kept={kept} on.answer={@route = value}/> }
}

view Recheck(kept: LastRoute, on.answer: LastRoute?) {
  live sent =
    Server.guide.recheck(kept.first.planned_at, kept.first.from_id, kept.destination_id, kept.needs)

  task take_answer {
    restart on @sent

    directions = @sent else return
    on.answer(LastRoute.of(directions, kept.destination_id, kept.needs))
  }
}
