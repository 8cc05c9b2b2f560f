// What directions come to as time passes. All that she's shown goes through this.
import ../../share/getting_out { warn_within }
import ../../src/guide { Deadline, Directions, Stay, Step, Warning }

pub fn has_run_out(step: Step, now: Moment) -> Bool {
  step.deadline is some(it) and it.moment <= now
}

// She may have fallen behind since they were planned, so the warning goes by when she'd now arrive.
pub fn as_of(sent: Directions, now: Moment) -> Directions {
  claim match sent {
    :follow(step) => result is :follow(shown)
      and identical(shown, Step { ..step, warning: shown.warning })
      and is_due(shown.warning, step.warning, step.shut_in, now + 1m * step.minutes_left)
    :arrived(stay) =>
      result is :arrived(shown) and is_due(shown.warning, stay.warning, stay.shut_in, now)
    else => identical(result, sent)
  }

  match sent {
    :follow(step) => {
      stay = Stay { warning: step.warning, shut_in: step.shut_in }
      :follow(Step { ..step, warning: warning_for(now + 1m * step.minutes_left, stay) })
    }
    :arrived(stay) => :arrived(Stay { ..stay, warning: warning_for(now, stay) })
    else => sent
  }
}

pub fn warning_for(arrival: Moment, stay: Stay) -> Warning? {
  // It isn't known how much earlier she'd have to be to have a way out.
  if stay.warning is some(:no_way_out) { return :no_way_out }

  first = try stay.shut_in
  if first.moment - arrival > warn_within { return none }
  if first.moment > arrival { :leave_before(first.at) } else { :no_way_out }
}

// Whether she's left unwarned only if she has over an hour there, and is given a time to leave only
// if she'll be there before it.
spec fn is_due(shown: Warning?, sent: Warning?, shut_in: Deadline?, arrival: Moment) -> Bool {
  first = shut_in else return shown is none or sent is some(:no_way_out)
  spare = first.moment.micros() - arrival.micros()
  match shown {
    none => spare > 3_600_000_000
    some(:leave_before(at)) => at == first.at and 0 < spare <= 3_600_000_000
    some(:no_way_out) => spare <= 0 or sent is some(:no_way_out)
  }
}
