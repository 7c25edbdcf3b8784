test "a line is like an instruction as far as its keyword, its variable or its end" {
  (text, expected) = each<(Str, Likeness)>(
    ("settle wet", :unlike),
    ("only wet", :unlike),
    ("set the pot down", :keyword_only),
    ("only if it's wet", :keyword_only),
    ("set wet to yse", :near),
    ("lower wet clothes", :near),
    ("raise wet if not wet", :whole),
    ("only if not wet", :whole),
  )

  wet = Variable { name: "wet", values: ["no", "yes"] }
  expect likeness(lines.decode(text)[0], [wet]) == expected
}
