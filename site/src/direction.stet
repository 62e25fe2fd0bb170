// What people write may run from right to left, and a browser would then reorder it together with
// whatever another person wrote beside it. These keep each piece in its place.
import unicode

// A browser would go by the first letter, and so turn an English remark around if it began with a
// Hebrew or Arabic name.
pub view Words(text: Str) {
  <bdi dir={if has_left_to_right_letter(text) { "ltr" } else { "auto" }}>
    {text}
  </bdi>
}

// For a text that has names with commas between them.
pub view Listed(text: Str) {
  for i, item in text.split_text(", ").list() key i {
    if i > 0 { ", " }
    <Words text={item}/>
  }
}

fn has_left_to_right_letter(text: Str) -> Bool {
  for char in text.chars {
    if unicode.is_letter(char) and not is_right_to_left(char) { return true }
  }

  false
}

// Unicode sets these blocks aside for such scripts.
fn is_right_to_left(char: Char) -> Bool {
  char is '\u{590}'..='\u{8ff}' | '\u{fb1d}'..='\u{fdff}' | '\u{fe70}'..='\u{feff}'
    | '\u{10800}'..='\u{10fff}' | '\u{1e800}'..='\u{1efff}'
}
