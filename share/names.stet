// The words that people type and visitors read. A form shows the message that follows each `where`.
//
// Each of this file's three parts overlooks more of the characters that can't be seen than the one
// before it. They can't be merged, since maps were saved before the later ones were written.
import unicode

// ## What a saved name may be
// This part is frozen. If it refused any more, a map that has such a name wouldn't open.

pub type Name = Text
  where not folded(it).is_empty() and it.char_count() <= 60, "Enter a name of up to 60 characters."

pub type Sign = Text
  where not folded(it).is_empty() and it.char_count() <= 80,
    "Enter what the sign says, in up to 80 characters."

// What helps a visitor spot a storefront, such as "Red awning".
pub type Looks = Text where it.char_count() <= 80, "Keep this to 80 characters."

// The name without its spacing or case.
fn folded(name: Str) -> Text {
  var visible = ""
  for letter in name.chars {
    if not letter.is_space() and not is_blank_in_saved_name(letter) { visible.push_char(letter) }
  }

  unicode.name_key(visible)
}

fn is_blank_in_saved_name(letter: Char) -> Bool {
  Int(letter) is 0xAD | 0x200B..=0x200F | 0x2060 | 0xFEFF
}

// ## Which names are the same
// This is frozen too. If it ignored any more, two names in a saved map could clash, and the map
// wouldn't open.

// Two names that have the same key would look alike to a visitor.
pub fn key_of(name: Str) -> Text {
  var visible = ""
  for letter in name.chars {
    if not is_left_out_of_key(letter) { visible.push_char(letter) }
  }

  folded(visible)
}

// Unicode counts the braille pattern with no dots as a symbol.
fn is_left_out_of_key(letter: Char) -> Bool {
  unicode.is_default_ignorable(letter)
    or unicode.category(letter) is :control
    or letter == '\u{2800}'
}

expect key_of(" Exit  4 ") == key_of("exit 4")
expect key_of("Exit\u{3000}4\u{200B}") == key_of("exit 4")
expect key_of("Cafe \u{2615}\u{FE0F}") == key_of("\u{202A}Cafe \u{2615}\u{202C}")
expect key_of("Exit 4") != key_of("Exit 14")

// ## What a new name may be
// src/blank_names.stet judges new names and signs by this, and a saved one needn't pass. But a
// saved Reason has to, so give that its own copy before you make this refuse more.

pub fn shows_something(name: Str) -> Bool {
  for letter in name.chars {
    if not (letter.is_space() or is_left_out_of_key(letter) or is_also_blank_in_new_name(letter)) {
      return true
    }
  }

  false
}

// These are drawn as nothing too, though Unicode doesn't call them ignorable. They're the marks for
// annotations and objects, the hieroglyphs' joiners and blanks, and the Khitan and musical fillers.
fn is_also_blank_in_new_name(letter: Char) -> Bool {
  Int(letter) is 0xFFF9..=0xFFFC | 0x13430..=0x13442 | 0x16FE4 | 0x1D159
}

// Why staff have planned a closure.
pub type Reason = Text
  where shows_something(it) and it.char_count() <= 80, "Enter a reason of up to 80 characters."

expect shows_something(each("📚", "\u{2615}\u{FE0F}", "出口", ".", "\u{2801}", "\u{3164}4\u{0}"))
expect not shows_something(each("", "\u{3000}\u{FE0F}\u{E0041}", "\u{FFFC}", "\u{1D159}"))
