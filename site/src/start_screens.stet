// A visitor says what she can see, and then where she wants to go.
import router
import ../../src/guide
import ./last_route
import ./place_picker { PlaceLabel, PlacePicker }
import ./route_needs { NeedsSwitches, walk_address }
import ./visitor_layout { VisitorLayout }

view StartScreen() at "/" in VisitorLayout {
  live places = await Server.guide.places()

  if @places.is_empty() {
    <h1>"The guide isn't ready yet"</h1>
    <p class="muted">"The mall's staff are still entering its passages and storefronts."</p>
  } else {
    <hgroup>
      <h1>"What can you see?"</h1>
      <p>"Pick a storefront near you, and we'll guide you from there, one sign at a time."</p>
    </hgroup>
    <PlacePicker
      label="Storefront near you"
      places={@places}
      on.pick={router.push("/from/{value.id}")}
    />
  }
}

view DestinationScreen(
  start_id: Text,
  edit step_free: Bool = false,
  edit extra_time: Bool = false,
) at "/from/{start_id}" in VisitorLayout {
  live places = await Server.guide.places()
  live start = @places.first_where(place => place.id == start_id)
  live here = @start?.junction_id else ""
  live needs = route_needs.current(@step_free, @extra_time)
  live minutes = Server.guide.minutes_from(@here, @needs)

  <title>"Where to?"</title>
  if @start is some(start) {
    <p class="muted">"You're by"</p>
    <div class="card start">
      <PlaceLabel place={start}/>
      <a href="/" aria-label="Change where you are">"Change"</a>
    </div>
    <h1>"Where to?"</h1>
    <NeedsSwitches step_free={edit @step_free} extra_time={edit @extra_time}/>
    <PlacePicker
      label="Destination"
      places={@places.filter(place => place.id != start_id)}
      minutes={@minutes}
      on.pick={
        last_route.forget()
        router.push(walk_address(value.id, @here, @needs))
      }
    />
  } else {
    <h1>"That storefront is no longer on the map"</h1>
    <a class="button primary big" href="/">"Pick another that you can see"</a>
  }
}
