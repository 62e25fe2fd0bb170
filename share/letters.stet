// Which of a name's characters can be seen. Every rule on names goes by this.
import unicode

// Some character of it is neither invisible nor a space.
pub spec fn can_be_seen(name: Str) -> Bool {
  any code in utf8_chars(name) {
    Char.of(code) is some(char)
      and not (unicode.is_default_ignorable(char) or char.is_space())
      and code is not 0xfffc | 0x2800
  }
}
