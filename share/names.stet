// The words that people type and visitors read. A form shows the message that follows each `where`.
import unicode

pub type Name = Text
  where not unicode.trim(it).is_empty() and it.char_count() <= 60,
    "Enter a name of up to 60 characters."

pub type Sign = Text
  where not unicode.trim(it).is_empty() and it.char_count() <= 80,
    "Enter what the sign says, in up to 80 characters."

// What helps a visitor spot a storefront, such as "Red awning".
pub type Looks = Text where it.char_count() <= 80, "Keep this to 80 characters."

// Two names that have the same key would look alike to a visitor.
pub fn key_of(name: Str) -> Text { unicode.name_key(name.words().list().join(" ")) }

expect key_of(" Exit  4 ") == key_of("exit 4")
expect key_of("Exit 4") != key_of("Exit 14")
