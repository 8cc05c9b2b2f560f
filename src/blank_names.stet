// Refuses a name or a sign that shows nothing, with the message that an empty one gets.
//
// Name and Sign can't do that themselves, since a saved map may have one, and the edit that renames
// it has to carry it. So these take what's `saved`, and let that stay.
import calls
import json { Json }
import ../share/names { Name, Sign, shows_something }

pub fn check_name(name: Name, saved: Name?) {
  if name != saved and not shows_something(name) {
    fail calls.invalid(empty_name_message, field: "name")
  }
}

pub fn check_sign(sign: Sign, saved: Sign?, field: Str) {
  if sign != saved and not shows_something(sign) {
    fail calls.invalid(empty_sign_message, field: field)
  }
}

const empty_name_message = message_if_empty<Name>()
const empty_sign_message = message_if_empty<Sign>()

// A `where` can't take its message from a constant, so this gets it by reading an empty value.
fn message_if_empty<T: Json + Owned>() -> Text {
  _ = json.decode<T>(`""`) catch e { return "{e.reason}" }
  panic("an empty one is refused")
}
