// What directions come to as time passes.
import ../../share/getting_out { Warning, warning_for }
import ../../src/guide { Directions, Stay, Step }

pub fn has_run_out(step: Step, now: Moment) -> Bool {
  step.deadline is some(it) and it.moment <= now
}

// She may have fallen behind since they were planned, so this goes by when she'd now arrive.
pub fn warning_as_of(directions: Directions, now: Moment) -> Warning? {
  claim match directions {
    :follow(it) => is_right_warning(result, it.stay, now + 1m * it.steps[0].minutes_left)
    :arrived(stay) => is_right_warning(result, stay, now)
    else => result is none
  }

  match directions {
    :follow(it) => warning_on_arrival(now + 1m * it.steps[0].minutes_left, it.stay)
    :arrived(stay) => warning_on_arrival(now, stay)
    else => none
  }
}

pub fn warning_on_arrival(arrival: Moment, stay: Stay) -> Warning? {
  // It isn't known how much earlier she'd have to be to have a way out.
  if stay.warning is some(:no_way_out) { return :no_way_out }

  warning_for(arrival, stay.shut_in)
}

// Whether she's left unwarned only if she has over an hour there, and is given a time to leave only
// if she'll be there before it.
spec fn is_right_warning(shown: Warning?, sent: Stay, arrival: Moment) -> Bool {
  first = sent.shut_in else return shown is none or sent.warning is some(:no_way_out)
  spare = first.moment.micros() - arrival.micros()
  match shown {
    none => spare > 3_600_000_000
    some(:leave_before(at)) => at == first.at and 0 < spare <= 3_600_000_000
    some(:no_way_out) => spare <= 0 or sent.warning is some(:no_way_out)
  }
}
