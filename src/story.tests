test "only the first character is made a capital, in whatever alphabet" {
  (words, expected) = each(
    ("ẹ lọ sí", "Ẹ lọ sí"),
    ("ẹ̀ lọ sí", "Ẹ̀ lọ sí"),
    ("ƙara ZUWA", "Ƙara ZUWA"),
    ("иди на", "Иди на"),
    ("\u{1f0}e", "J\u{30c}e"),
    ("'yan je", "'yan je"),
    ("次へ", "次へ"),
  )

  expect capitalized(words) == expected
}
