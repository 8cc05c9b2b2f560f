// The last route that she was sent, which answers in the server's place while she has no signal.
import ../../share/getting_out { warn_within }
import ../../share/needs { Needs }
import ../../src/guide { Deadline, Directions, Place, Step, Warning }

// It was planned no earlier than `planned_after`, by the phone's clock.
pub data LastRoute { first: Step, needs: Needs, planned_after: Moment }

// Its directions at `here` as they stand `now`, or none if it has none for her there.
pub fn LastRoute.directions(
  self,
  here: Str,
  destination: Place,
  needs: Needs,
  now: Moment,
) -> Directions? {
  claim result is none or needs == @needs
  claim if result is some(:arrived(_)) { here == destination.junction_id }

  // It's a sign that she was sent for this junction, and its time to set off is never put off.
  claim if result is some(:follow(step)) {
    step.from_id == here
      and (@is_copy(step, @first, now) or any later in @first.later { @is_copy(step, later, now) })
  }

  // Staff may have moved her destination since.
  end = @first.later.last()?.next_id else @first.next_id
  if needs != @needs or end != destination.junction_id { return none }
  if here == end { return :arrived(@warning(now, 0)) }

  step = if here == @first.from_id { @first } else { try @later_from(here) }
  :follow(Step {
    ..step,
    deadline: step.deadline.map(it => @counted_down(it, now)),
    warning: @warning(now, step.minutes_left),
  })
}

// She may have fallen behind since it was planned, so this goes by when she'd now arrive.
pub fn LastRoute.warning(self, now: Moment, minutes_left: Int) -> Warning? {
  // It isn't known how much earlier she'd have to be to have a way out.
  if @first.warning is some(:no_way_out) { return :no_way_out }

  shut_in = @counted_down(try @first.shut_in, now)
  after_arrival = 1s * shut_in.seconds_left - 1m * minutes_left
  if after_arrival > warn_within { return none }
  if after_arrival > 0s { :leave_before(shut_in.at) } else { :no_way_out }
}

fn LastRoute.counted_down(self, deadline: Deadline, now: Moment) -> Deadline {
  seconds_gone = (now - @planned_after).micros().ceil_div(1_000_000)
  Deadline { ..deadline, seconds_left: deadline.seconds_left - seconds_gone }
}

fn LastRoute.later_from(self, here: Str) -> Step? {
  @first.later.first_where(it => it.from_id == here)
}

spec fn LastRoute.is_copy(self, step: Step, sent: Step, now: Moment) -> Bool {
  identical(step, Step { ..sent, deadline: step.deadline, warning: step.warning })
    and (sent.deadline is not some(due)
      or (step.deadline is some(it)
        and it.at == due.at
        and now.micros() + 1_000_000 * it.seconds_left
          <= @planned_after.micros() + 1_000_000 * due.seconds_left))
}
