import /src/helpers { complaint }

const declared: List<Variable> = [
  Variable { name: "trust", values: ["low", "fair", "high"] },
  Variable { name: "note", values: ["no", "yes"] },
  Variable { name: "ọ̀rẹ́", values: ["Adé", "Bọ́lá"] },
]

fn read_condition(text: Str) -> Condition {
  var tokens = Tokens(text, 7)
  parse(edit tokens, declared)
}

test "each kind of condition means what it says" {
  trust = Value(each(0..3))
  note = Value(each(0..2))
  friend = Value(each(0..2))
  (text, expected) = each(
    ("trust is fair", trust == 1),
    ("trust is not fair", trust != 1),
    ("trust is at least fair", trust >= 1),
    ("trust is at most fair", trust <= 1),
    ("note", note == 1),
    ("not note and trust is low", note == 0 and trust == 0),
    ("note or trust is low and ọ̀rẹ́ is Bọ́lá", note == 1 or (trust == 0 and friend == 1)),
    ("not(note or trust is low)and ọ̀rẹ́ is Adé", note == 0 and trust != 0 and friend == 0),
  )

  expect read_condition(text).holds([trust, note, friend]) == expected
}

test "a mistake in a condition says what was wrong" {
  expect complaint(read_condition, "") == "7: expected a variable"
  expect complaint(read_condition, "turst is low") == "7: there's no variable called 'turst'"
  expect complaint(read_condition, "trust is none")
    == "7: 'trust' can't be 'none', only low, fair, high"
  expect complaint(read_condition, "trust > low") == "7: expected 'is' after 'trust' at '> low'"
  expect complaint(read_condition, "trust is at best low")
    == "7: expected 'least' or 'most' at 'best low'"
  expect complaint(read_condition, "(note") == "7: expected ')'"
  expect complaint(read_condition, "note note") == "7: expected nothing more at 'note'"
  expect complaint(read_condition, "(".repeat(100_000)) == "7: this condition is nested too deeply"
}
