// Refuses a name or a sign that shows nothing, with the message that an empty one gets.
//
// Name and Sign can't do that themselves, since a saved map may have one, and the edit that renames
// it has to carry it. So these take what's `saved`, and let that stay.
import calls
import ../share/names { Name, Sign, shows_something }

pub fn check_name(name: Name, saved: Name?) {
  if name != saved and not shows_something(name) {
    fail calls.invalid("Enter a name of up to 60 characters.", field: "name")
  }
}

pub fn check_sign(sign: Sign, saved: Sign?, field: Str) {
  if sign != saved and not shows_something(sign) {
    fail calls.invalid("Enter what the sign says, in up to 80 characters.", field: field)
  }
}
