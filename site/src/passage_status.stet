// Whether a passage can be walked at the moment, for the staff's screens.
import calls
import time { TimeOfDay }
import ../../src/passages { Passage }

pub table Status | label: Str      | tone: Literal {
  open           | "Open"          | "success"
  closed         | "Closed now"    | "warning"
  shut           | "Shut by staff" | "danger"
}

pub fn status_of(passage: Passage, now: TimeOfDay) -> Status {
  if passage.is_shut { return :shut }
  if passage.details.hours is some(hours) and hours.ms_left(now) == 0 { :closed } else { :open }
}

pub view StatusBadge(status: Status) { <span class="status {status.tone}">{status.label}</span> }

pub view ShutButton(passage: Passage, ...button) {
  live decision = calls.deciding_on(passage)

  <button ... on.click={await Server.passages.set_shut(@decision.seen, not passage.is_shut)}>
    if passage.is_shut { "Reopen" } else { "Shut now" }
  </button>
}
