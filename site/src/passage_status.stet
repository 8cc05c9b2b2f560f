// Whether a passage can be walked at the moment, for the staff's screens.
import calls
import ../../src/passages { Closed, Passage }

pub table Status | label: Str        | tone: Literal {
  open           | "Open"            | "success"
  closed         | "Closed now"      | "warning"
  closure        | "Under a closure" | ""
  shut           | "Shut by staff"   | "danger"
}

pub fn status_of(passage: Passage, closed: Map<Text, Closed>) -> Status {
  if passage.is_shut { return :shut }
  match closed.get(passage.id) {
    some(:outside_hours) => :closed
    some(:under_closure) => :closure
    none => :open
  }
}

pub view StatusBadge(status: Status) { <span class="status {status.tone}">{status.label}</span> }

pub view ShutButton(passage: Passage, ...button) {
  live decision = calls.deciding_on(passage)

  <button ... on.click={await Server.passages.set_shut(@decision.seen, not passage.is_shut)}>
    if passage.is_shut { "Reopen" } else { "Shut now" }
  </button>
}
