// The last route that she was sent, which answers in the server's place while she has no signal.
import ../../share/getting_out { warn_within }
import ../../share/needs { Needs }
import ../../src/guide { Directions, Place, Step, Warning }

pub data LastRoute { first: Step, needs: Needs }

// Its directions at `here` as they stand `now`, or none if it has none for her there.
pub fn LastRoute.directions(
  self,
  here: Str,
  destination: Place,
  needs: Needs,
  now: Moment,
) -> Directions? {
  claim result is none or needs == @needs
  claim if result is some(:arrived(_)) { here == destination.junction_id }

  // It's a sign that she was sent for this junction, with the same time to set off by.
  claim if result is some(:follow(step)) {
    step.from_id == here
      and (is_copy(step, @first) or any later in @first.later { is_copy(step, later) })
  }

  // Staff may have moved her destination since.
  end = @first.later.last()?.next_id else @first.next_id
  if needs != @needs or end != destination.junction_id { return none }
  if here == end { return :arrived(@warning(now, 0)) }

  step = if here == @first.from_id { @first } else { try @later_from(here) }
  :follow(Step { ..step, warning: @warning(now, step.minutes_left) })
}

// She may have fallen behind since it was planned, so this goes by when she'd now arrive.
pub fn LastRoute.warning(self, now: Moment, minutes_left: Int) -> Warning? {
  // It isn't known how much earlier she'd have to be to have a way out.
  if @first.warning is some(:no_way_out) { return :no_way_out }

  shut_in = try @first.shut_in
  after_arrival = shut_in.moment - (now + 1m * minutes_left)
  if after_arrival > warn_within { return none }
  if after_arrival > 0s { :leave_before(shut_in.at) } else { :no_way_out }
}

fn LastRoute.later_from(self, here: Str) -> Step? {
  @first.later.first_where(it => it.from_id == here)
}

spec fn is_copy(step: Step, sent: Step) -> Bool {
  identical(step, Step { ..sent, warning: step.warning })
}
