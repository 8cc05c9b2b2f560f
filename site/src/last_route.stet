// The last route that she was sent, which answers in the server's place while she has no signal.
import ../../share/needs { Needs }
import ../../src/guide { Deadline, Directions, Place, Step }

// It was planned no earlier than `planned_after`, by the phone's clock.
pub data LastRoute { first: Step, needs: Needs, planned_after: Moment }

// Its directions at `here` as they stand `now`, or none if it has none for her there.
pub fn LastRoute.directions(
  self,
  here: Str,
  destination: Place,
  needs: Needs,
  now: Moment,
) -> Directions? {
  // Staff may have moved her destination since.
  end = @first.later.last()?.next_id else @first.next_id
  if needs != @needs or end != destination.junction_id { return none }
  if here == end { return :arrived(@first.warning) }

  step = if here == @first.from_id { @first } else { try @later_from(here) }
  seconds_gone = (now - @planned_after).micros().ceil_div(1_000_000)
  deadline = step.deadline.map(it => Deadline { ..it, seconds_left: it.seconds_left - seconds_gone })
  :follow(Step { ..step, deadline })
}

fn LastRoute.later_from(self, here: Str) -> Step? {
  @first.later.first_where(it => it.from_id == here)
}
