// The last route that she was sent, which answers in the server's place while she has no signal.
import ../../share/needs { Needs }
import ../../src/guide { Directions, Itinerary, Place }

pub data LastRoute { itinerary: Itinerary, destination_id: Text, needs: Needs }

// Its directions at `here`, or none if it has none for her there.
pub fn LastRoute.directions(self, here: Str, destination: Place, needs: Needs) -> Directions? {
  claim result is none or (destination.id == @destination_id and needs == @needs)
  claim if result is some(:arrived(stay)) {
    here == destination.junction_id and identical(stay, @itinerary.stay)
  }

  // It starts with a sign that she was sent for this junction, and has what's needed to warn her.
  claim if result is some(:follow(rest)) {
    rest.steps[0].from_id == here
      and identical(rest, Itinerary { ..@itinerary, steps: rest.steps })
      and any at in 0..@itinerary.steps.size { identical(rest.steps[..], @itinerary.steps[at..]) }
  }

  if destination.id != @destination_id or needs != @needs { return none }
  Itinerary { planned_at, steps, stay } = @itinerary

  // Staff may have moved her destination since.
  if steps.last()?.next_id != destination.junction_id { return none }
  if here == destination.junction_id { return :arrived(stay) }

  at = try steps.find_where(it => it.from_id == here)
  :follow(Itinerary { planned_at, steps: steps[at..], stay })
}
