// The rules on one person's name, for the server and the page. src/naming.stet goes by these when
// it tells a race's namesakes apart.
import unicode

// Earlier versions accepted some names with nothing to see, so the store still has to.
pub type SavedName = Text where not it.is_blank() and it.char_count() <= 24

// A name that someone may choose now. A form shows the message.
pub type UserName = Text
  where SavedName.of(it) is not none and initial_of(it) is not none,
    "Enter a name of up to 24 characters."

// What's shown for a name that was saved.
pub fn shown(saved: Str) -> Text {
  claim can_be_seen(result)

  var name = ""
  for char in saved.chars {
    if not is_direction_control(char) { name.push_char(char) }
  }

  if initial_of(name) is none { "Traveler" } else { name }
}

// A list of travelers adds this to each bot's name, and to its reader's.
pub fn note_in_list(is_bot: Bool) -> Str {
  if is_bot { " (bot)" } else { " (you)" }
}

// ## Characters

// Some character of it is neither invisible nor a space.
pub spec fn can_be_seen(name: Str) -> Bool {
  any code in utf8_chars(name) {
    Char.of(code) is some(char)
      and not (unicode.is_default_ignorable(char) or char.is_space())
      and code is not 0xfffc | 0x2800
  }
}

// U+FFFC stands in for an object that isn't there.
pub fn is_invisible(char: Char) -> Bool { unicode.is_default_ignorable(char) or char == '\u{fffc}' }

// U+2800 is a Braille cell with no dots.
pub fn is_space(char: Char) -> Bool { char.is_space() or char == '\u{2800}' }

fn is_unseen(char: Char) -> Bool { is_invisible(char) or is_space(char) }

// In a name, one of these could turn the rest of a sentence backward.
fn is_direction_control(char: Char) -> Bool {
  char is '\u{202a}'..='\u{202e}' | '\u{2066}'..='\u{2069}'
}

pub fn initial_of(name: Str) -> Char? {
  claim (result is not none) == can_be_seen(name)

  for char in name.chars {
    if not is_unseen(char) { return char }
  }

  none
}

pub fn from_initial(name: Str) -> Str { unicode.split_prefix_where(name, is_unseen).1 }
