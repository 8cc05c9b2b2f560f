// The words that people type and visitors read. A form shows the message that follows each `where`.
import unicode

pub type Name = Text
  where not folded(it).is_empty() and it.char_count() <= 60, "Enter a name of up to 60 characters."

pub type Sign = Text
  where not folded(it).is_empty() and it.char_count() <= 80,
    "Enter what the sign says, in up to 80 characters."

// What helps a visitor spot a storefront, such as "Red awning".
pub type Looks = Text where it.char_count() <= 80, "Keep this to 80 characters."

// Why staff have planned a closure.
pub type Reason = Text
  where shows_something(it) and it.char_count() <= 80, "Enter a reason of up to 80 characters."

// A Name or a Sign may fail this, if it was saved before src/blank_names.stet tested for it.
pub fn shows_something(name: Str) -> Bool {
  for letter in name.chars {
    if not (letter.is_space() or is_invisible(letter) or is_placeholder(letter)) { return true }
  }

  false
}

// These are drawn as nothing too, though Unicode doesn't call them ignorable. They're the marks for
// annotations and objects, the hieroglyphs' joiners and blanks, and the Khitan and musical fillers.
fn is_placeholder(letter: Char) -> Bool {
  Int(letter) is 0xFFF9..=0xFFFC | 0x13430..=0x13442 | 0x16FE4 | 0x1D159
}

// Two names that have the same key would look alike to a visitor.
pub fn key_of(name: Str) -> Text {
  var visible = ""
  for letter in name.chars {
    if not is_invisible(letter) { visible.push_char(letter) }
  }

  folded(visible)
}

// Unicode counts the braille pattern with no dots as a symbol.
fn is_invisible(letter: Char) -> Bool {
  unicode.is_default_ignorable(letter)
    or unicode.category(letter) is :control
    or letter == '\u{2800}'
}

// The name without its spacing or case. Saved names were checked by this, so if it dropped more,
// some might not load.
fn folded(name: Str) -> Text {
  var visible = ""
  for letter in name.chars {
    if not letter.is_space() and not is_zero_width(letter) { visible.push_char(letter) }
  }

  unicode.name_key(visible)
}

fn is_zero_width(letter: Char) -> Bool { Int(letter) is 0xAD | 0x200B..=0x200F | 0x2060 | 0xFEFF }

expect key_of(" Exit  4 ") == key_of("exit 4")
expect key_of("Exit\u{3000}4\u{200B}") == key_of("exit 4")
expect key_of("Cafe \u{2615}\u{FE0F}") == key_of("\u{202A}Cafe \u{2615}\u{202C}")
expect key_of("Exit 4") != key_of("Exit 14")

expect shows_something(each("📚", "\u{2615}\u{FE0F}", "出口", ".", "\u{2801}", "\u{3164}4\u{0}"))
expect not shows_something(each("", "\u{3000}\u{FE0F}\u{E0041}", "\u{FFFC}", "\u{1D159}"))
