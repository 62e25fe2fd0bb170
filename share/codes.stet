// A race's code is both its address and its invitation, so it has to be hard to guess.

// This leaves out I, L, O, 0 and 1, which are easy to mix up.
pub const alphabet = "ABCDEFGHJKMNPQRSTUVWXYZ23456789"
pub const code_length = 8

// Writes a code in two halves, which are easier to read aloud.
pub fn spaced(code: Str) -> Text {
  first_half = code.first_bytes(code_length / 2)
  "{first_half} {code[first_half.size..]}"
}

// Reads a code as a person might type it, or from the end of a link that they've pasted.
pub fn from_typed(typed: Str) -> Text {
  path = typed.cut('#').0.cut('?').0
  last_part = path.split('/').list().last_where(part => not part.is_blank()) else ""
  last_part.upper_ascii().bytes.filter(byte => byte is 'A'..='Z' | '0'..='9').utf8_lossy()
}

expect spaced("ABCD2345") == "ABCD 2345"
expect from_typed(" abcd 2345 ") == "ABCD2345"
expect from_typed("https://chest.example/races/ABCD2345") == "ABCD2345"
