// The last route that she was sent, which answers in the server's place while she has no signal.
import ../../share/needs { Needs }
import ../../src/guide { Directions, Place, Stay, Step }

pub data LastRoute { first: Step, destination_id: Text, needs: Needs }

// Its directions at `here`, or none if it has none for her there.
pub fn LastRoute.directions(self, here: Str, destination: Place, needs: Needs) -> Directions? {
  claim result is none or (destination.id == @destination_id and needs == @needs)
  claim if result is some(:arrived(stay)) {
    here == destination.junction_id and stay.shut_in == @first.shut_in
  }

  // It's a sign that she was sent for this junction, and has what's needed to warn her.
  claim if result is some(:follow(step)) {
    step.from_id == here
      and (identical(step, @first)
        or any later in @first.later { identical(step, Step { ..later, shut_in: @first.shut_in }) })
  }

  if destination.id != @destination_id or needs != @needs { return none }

  // Staff may have moved her destination since.
  end = @first.later.last()?.next_id else @first.next_id
  if end != destination.junction_id { return none }
  if here == end {
    return :arrived(Stay { warning: @first.warning, shut_in: @first.shut_in })
  }

  if here == @first.from_id { return :follow(@first) }

  later = try @first.later.first_where(it => it.from_id == here)
  :follow(Step { ..later, shut_in: @first.shut_in })
}
