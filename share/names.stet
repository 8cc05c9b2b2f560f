// The words that people type and visitors read. A form shows the message that follows each `where`.
import unicode

pub type Name = Text
  where not key_of(it).is_empty() and it.char_count() <= 60, "Enter a name of up to 60 characters."

pub type Sign = Text
  where not key_of(it).is_empty() and it.char_count() <= 80,
    "Enter what the sign says, in up to 80 characters."

// What helps a visitor spot a storefront, such as "Red awning".
pub type Looks = Text where it.char_count() <= 80, "Keep this to 80 characters."

// Two names that have the same key would look alike to a visitor.
pub fn key_of(name: Str) -> Text {
  var visible = ""
  for letter in name.chars {
    if not letter.is_space() and not is_zero_width(letter) { visible.push_char(letter) }
  }

  unicode.name_key(visible)
}

fn is_zero_width(letter: Char) -> Bool { Int(letter) is 0xAD | 0x200B..=0x200F | 0x2060 | 0xFEFF }

expect key_of(" Exit  4 ") == key_of("exit 4")
expect key_of("Exit\u{3000}4\u{200B}") == key_of("exit 4")
expect key_of("Exit 4") != key_of("Exit 14")
