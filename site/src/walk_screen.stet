// The walk itself. Where she is and what she needs are in the address, so a reload keeps her place
// and Back returns to the last sign.
import router
import ./guidance { Guidance }
import ./known_mall { known_mall }
import ./place_picker { PlacePicker }
import ./route_needs { NeedsSwitches, walk_address }
import ./visitor_layout { VisitorLayout }

view WalkScreen(
  destination_id: Text,
  here: Text = "",
  lost: Bool = false,
  edit step_free: Bool = false,
  edit extra_time: Bool = false,
) at "/to/{destination_id}" in VisitorLayout {
  live mall = known_mall()
  live needs = route_needs.current(@step_free, @extra_time)

  if @mall.places is none {
    <p class="muted">{@mall.failure?.message else "Finding your way…"}</p>
  }

  places = @mall.places else return
  found = places.first_where(place => place.id == destination_id)

  if found is none {
    <h1>"That storefront is no longer on the map"</h1>
    <a class="button primary big" href="/">"Start a new walk"</a>
  }

  destination = found else return

  <title>"To {destination.name}"</title>
  if lost or here.is_empty() {
    <hgroup>
      <h1>"What can you see?"</h1>
      <p>"Pick any storefront in sight, and we'll get you to {destination.name} from there."</p>
    </hgroup>
    <NeedsSwitches step_free={edit @step_free} extra_time={edit @extra_time}/>
    if not here.is_empty() {
      <a href={walk_address(destination_id, here, @needs)}>"I've found my sign after all"</a>
    }
    <PlacePicker
      label="Storefront near you"
      places={places}
      on.pick={router.push(walk_address(destination_id, value.junction_id, @needs))}
    />
  } else {
    <Guidance
      key="{here} {@needs.is_step_free} {@needs.has_extra_time}"
      places={places}
      destination={destination}
      here={here}
      needs={@needs}
    />
    <NeedsSwitches step_free={edit @step_free} extra_time={edit @extra_time}/>
  }
}
