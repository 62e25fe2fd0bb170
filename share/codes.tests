test "any code is found in any link that opens its race" (picks: [u8; 8]) {
  code = code_of(picks)
  ending = each("", "/") + each("", "?from=chat", "?next=/a/b") + each("", "#top", "#/a?b")
  expect from_typed("https://chest.example/races/{code}{ending}{each("", " ")}") == code
}

test "any code can be typed in either case, with any space or dash in it" (picks: [u8; 8]) {
  code = code_of(picks)
  typed = spaced(code).replace(" ", each("", " ", "-", "\t", "\u{a0}", "–"))
  expect from_typed(typed) == code and from_typed(typed.lower_ascii()) == code
}

fn code_of(picks: [u8]) -> Text {
  picks.map(pick => alphabet[Int(pick) % alphabet.size]).utf8_lossy()
}
