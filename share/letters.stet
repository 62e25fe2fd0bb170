// Which of a name's characters can be seen. Every rule on names goes by this.
import unicode

// Some character of it is neither invisible nor a space.
pub spec fn can_be_seen(name: Str) -> Bool {
  any code in utf8_chars(name) {
    Char.of(code) is some(char)
      and not (unicode.is_default_ignorable(char) or char.is_space())
      and code is not 0xfffc | 0x2800
  }
}

// U+FFFC stands in for an object that isn't there.
pub fn is_invisible(char: Char) -> Bool { unicode.is_default_ignorable(char) or char == '\u{fffc}' }

// U+2800 is a Braille cell with no dots.
pub fn is_space(char: Char) -> Bool { char.is_space() or char == '\u{2800}' }

fn is_unseen(char: Char) -> Bool { is_invisible(char) or is_space(char) }

pub fn initial_of(name: Str) -> Char? {
  claim (result is not none) == can_be_seen(name)

  for char in name.chars {
    if not is_unseen(char) { return char }
  }

  none
}

pub fn from_initial(name: Str) -> Str { unicode.split_prefix_where(name, is_unseen).1 }
