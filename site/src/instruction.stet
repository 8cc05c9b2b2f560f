// One instruction: the sign to follow, and what she'll see at the other end.
import icons { Icon }
import ../../share/getting_out { Warning }
import ../../share/needs { Needs }
import ../../share/time_text { clock_text }
import ../../src/guide { Place, Step }
import ./as_of { has_run_out }
import ./place_picker { PlaceLabel }
import ./route_needs { walk_address }
import ./shut_in { ShutInWarning }

const most_landmarks = 2
const most_dots = 12
const closes_soon = 30m

pub view Instruction(
  step: Step,
  warning: Warning?,
  now: Moment,
  was_shown: Bool,
  places: [Place],
  destination: Place,
  needs: Needs,
) {
  if has_run_out(step, now) {
    <div class="card stack expired">
      <h1>"Checking the way…"</h1>
      <p>
        "A passage on your route is about to close. New directions will show once you have a signal."
      </p>
    </div>

    // She may have set off in time, and still be walking.
    if was_shown {
      <p>"Had you already set off?"</p>
      <a class="button big" href={walk_address(destination.id, step.next_id, needs)}>
        "Yes, and I've reached {step.next_name}"
      </a>
    }
    return
  }

  <Progress step={step}/>

  // Taking the focus has a screen reader say each new sign.
  <h1 class="sign" tabindex="-1" autofocus>
    <small>"Follow the sign"</small>
    <span>{step.sign}</span>
  </h1>
  <ShutInWarning warning={warning} destination={destination} needs={needs}/>
  if step.deadline is some(deadline) and deadline.moment - now <= closes_soon {
    <p class="alert warning deadline">
      "Set off before {clock_text(deadline.at)}. A passage on this route closes soon."
    </p>
  }
  <div class="card stack next">
    <p class="row">
      <span class="walk">"Walk {step.minutes} min to " <strong>{step.next_name}</strong></span>
      if step.has_stairs { <span class="badge warning">"Stairs"</span> }
    </p>
    for place in landmarks(places, step.next_id, destination) { <PlaceLabel place={place}/> }
  </div>
  <a class="button primary big" href={walk_address(destination.id, step.next_id, needs)}>
    "I've reached {step.next_name}"
    <Icon name={icons.arrow_right}/>
  </a>
}

// The storefronts to look out for at a junction, with her destination first if it's there.
fn landmarks(places: [Place], junction_id: Str, destination: Place) -> List<Place> {
  var there = places.filter(place => place.junction_id == junction_id)
  there.sort_by(place => place.id != destination.id)
  there.truncate(most_landmarks)
  there
}

view Progress(step: Step) {
  <div class="progress">
    <div class="line" aria-hidden="true">
      for stop in 0..=min(step.signs_left, most_dots) key stop { <i></i> }
    </div>
    <p>
      "{step.signs_left.with_noun("sign", "signs")} to go · {step.minutes_left} min"
      if step.has_stairs_later { " · stairs later" }
    </p>
  </div>
}
