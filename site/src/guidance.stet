// Draws what a visitor at one junction should do next.
import icons { Icon }
import time
import ../../share/getting_out { Warning }
import ../../share/needs { Needs }
import ../../share/time_text { clock_text, date_text }
import ../../src/guide { NoRoute, Opening, Place, Step }
import ./as_of { has_run_out, warning_as_of }
import ./best_directions { best_directions }
import ./instruction { Instruction }
import ./place_picker { PlaceLabel }
import ./route_needs { walk_address }
import ./server_time
import ./shown_signs { shown_signs }
import ./shut_in { ShutInHere, ShutInWarning }

pub view Guidance(places: [Place], destination: Place, here: Str, needs: Needs) {
  live best = best_directions(here, destination, needs)
  live step = if @best.directions is some(:follow(it)) { some(it.steps[0]) } else { none }
  live signs = shown_signs(@step)

  <p class="heading-for">"To " <strong>{destination.name}</strong></p>
  if not @signs.replaced.is_empty() {
    <DirectionsChanged replaced={@signs.replaced} destination={destination} needs={needs}/>
  }
  <div class="stack" aria-live="polite">
    if @best.directions is some(directions) and server_time.now is some(now) {
      is_too_late = @step is some(it) and has_run_out(it, now)
      warning = warning_as_of(directions, now)
      if @best.has_no_signal and not is_too_late {
        <p class="alert">
          <Icon name={icons.wifi_off}/>
          "No signal. These are your last directions."
        </p>
      }
      match directions {
        :follow(itinerary) => {
          <Instruction
            step={itinerary.steps[0]}
            warning={warning}
            now={now}
            was_shown={@signs.was_shown}
            places={places}
            destination={destination}
            needs={needs}
          />
        }
        :arrived(_) => <Arrival destination={destination} warning={warning} needs={needs}/>
        :no_route(why) => <NoWay why={why} places={places} here={here} needs={needs}/>
        :unknown_start | :unknown_destination => {
          <h1>"The map has changed"</h1>
          <p>"Tell us what you can see, and we'll find you again."</p>
        }
      }
    } else if @best.has_no_signal {
      <p class="waiting">"You need a signal for new directions."</p>
    } else {
      <p class="waiting">{@best.failure?.message else "Finding your next sign…"}</p>
    }
  </div>
  <a class="button big" href={walk_address(destination.id, here, needs, is_lost: true)}>
    <Icon name={icons.compass}/>
    "I'm lost"
  </a>
}

view DirectionsChanged(replaced: [Step], destination: Place, needs: Needs) {
  <div class="alert warning changed" role="alert">
    <strong>"Your directions have changed."</strong>
    for earlier in replaced key earlier.passage_id {
      <p>"Had you already followed “{earlier.sign}”?"</p>
      <a href={walk_address(destination.id, earlier.next_id, needs)}>
        "Yes, and I've reached {earlier.next_name}"
      </a>
    }
  </div>
}

view Arrival(destination: Place, warning: Warning?, needs: Needs) {
  <div class="outcome card">
    <span class="tick"><Icon name={icons.check}/></span>
    <h1>"You've arrived"</h1>
    <p class="muted">"Look around for"</p>
    <PlaceLabel place={destination}/>
  </div>
  <ShutInWarning warning={warning} destination={destination} needs={needs}/>
  <a class="button primary big" href="/from/{destination.id}">"Go somewhere else from here"</a>
}

view NoWay(why: NoRoute, places: [Place], here: Str, needs: Needs) {
  <div class="outcome card">
    <span class="barrier"><Icon name={icons.construction}/></span>
    <h1>
      if needs.is_step_free { "No step-free route right now" } else { "No route right now" }
    </h1>
    <p class="reason">
      if why.is_open_with_stairs { "The only way that's open has stairs. " }
      if why.opening is some(opening) {
        "There'll be a route for you {when(opening)}."
      } else if not why.is_shut_in {
        "Please ask the mall's staff for help."
      }
    </p>
  </div>
  if why.is_shut_in { <ShutInHere needs={needs}/> }
  if places.first_where(place => place.id == why.nearest_exit_id) is some(exit) {
    <a class="button primary big" href={walk_address(exit.id, here, needs)}>
      "Take me to {exit.name} instead"
    </a>
  }
}

fn when(opening: Opening) -> Text {
  at = "at {clock_text(opening.at)}"
  match time.days_between(opening.today, opening.date) {
    0 => at
    1 => "tomorrow {at}"
    else => "on {date_text(opening.date)} {at}"
  }
}
