import /src/helpers { complaint }

test "a line's kind goes by its first visible characters" {
  (text, kind) = each<(Str, Kind)>(
    ("", :blank),
    ("// fix this -> a", :comment),
    ("// * Go -> a", :commented_choice),
    ("//\u{200e}*Go", :commented_choice),
    ("//-> a", :commented_choice),
    ("== a", :heading),
    ("* Go -> a", :choice),
    ("-> a", :choice),
    ("*Go* -> a", :other),
    ("title: A // B", :other),
  )

  expect decode(each("", "  ", "\u{200e}") + text).map(line => line.kind) == [kind]
}

test "only a comment can have a control character" {
  expect complaint(decode, "// \u{1b}\n// * \u{1b}\n\u{1b}")
    == "3: this line has a control character, which can't be printed"
}
