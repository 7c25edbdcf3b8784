expect tidy("\n a   b \n \n\nc \n") == "a b\nc"

test "what holds a word together, or changes how it's drawn, is kept" {
  word = each("₦\u{a0}500", "10\u{202f}000", "\u{2764}\u{fe0f}", "\u{647}\u{200d}", "go\u{ad}slow")
  expect tidy("\u{a0}{word}\u{a0} \u{2003}{word}") == "{word} {word}"
}
