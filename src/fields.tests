test "any one printable word is a name, as saved data relies on" (text: Text) {
  var word = ""
  for c in text.chars {
    if not c.is_space() and not c.is_unsafe_to_print() { word.push_char(c) }
  }

  expect (Name.of(word) is not none) == (1 <= word.size <= 128)
}

test "a name's size counts its spaces, in bytes" {
  expect Name.of("{"é".repeat(63)} a") is not none
  expect Name.of("{"é".repeat(63)} ab") is none
}

test "a text is read back exactly as it was encoded" (middle: Text) {
  for text in [middle, " \r\n{middle}\"\\", "\u{feff}{middle}\u{0} "] {
    line = json.quote(text)
    var words = Words(line)
    expect words.body() == text and words.is_empty()
  }
}
