import ./helpers { passage_of }

test "text is wrapped, and accents take no room" {
  passage = passage_of(
    "Bọ́lá waits for you under the almond tree with her arms folded, as she said.\nIt rains.",
    [11, 0],
    ["Greet Bọ́lá", "Walk past her as if you had never seen her in your life"],
  )

  expect passage_text(passage, 4, :wrapped, english).lines() == [
    "                             — 5 —",
    "",
    "Bọ́lá waits for you under the almond tree with her arms folded,",
    "as she said.",
    "",
    "It rains.",
    "",
    "  * Greet Bọ́lá ...................................... turn to 12",
    "  * Walk past her as if you had never seen her",
    "    in your life ..................................... turn to 1",
    "",
    "",
  ]
}

test "a long title is wrapped, and each of its rows is centered" {
  title = "The Last Ferry to Ikorodu, and Other Stories That Adaeze Told Her Aunt"
  expect title_text(title, :wrapped).lines() == [
    " The Last Ferry to Ikorodu, and Other Stories That Adaeze Told",
    "                            Her Aunt",
    "",
    "",
  ]

  expect title_text(title, :unwrapped) == "{title}\n\n\n"
}

test "unwrapped text has a line for each paragraph and choice" {
  long = "word ".repeat(40) + "end"
  expect passage_text(passage_of(long, [1], [long]), 0, :unwrapped, english)
    == "— 1 —\n\n{long}\n\n{long}\tturn to 2\n\n\n"
  expect passage_text(passage_of("", [1], [""]), 0, :unwrapped, english)
    == "— 1 —\n\nTurn to 2.\n\n\n"
  expect passage_text(passage_of("Home."), 1, :unwrapped, english)
    == "— 2 —\n\nHome.\n\nTHE END\n\n\n"
}

expect choice_text("o".repeat(70), 2, :wrapped, english) == "  * {"o".repeat(70)} . turn to 2"

const yoruba = Language { turn_to: "ẹ̀ lọ sí", capitalized_turn_to: "Ẹ̀ lọ sí", the_end: "Ọ̀RỌ̀ PARÍ" }

test "choices and endings are in the given language, whose accents take no room" {
  expect choice_text("Dúró", 12, :wrapped, yoruba) == "  * Dúró {".".repeat(44)} ẹ̀ lọ sí 12"
  expect choice_text("Dúró", 12, :unwrapped, yoruba) == "Dúró\tẹ̀ lọ sí 12"
  expect choice_text("", 12, each(Style.all), yoruba) == "Ẹ̀ lọ sí 12."
  expect passage_text(passage_of(""), 0, :wrapped, yoruba).lines()[2] == " ".repeat(28) + "Ọ̀RỌ̀ PARÍ"
}

test "a label gives up a column for each that the words have beyond seven, and never gains one" {
  (turn_to, room) = each(
    ("→", 42),
    ("lọ sí", 42),
    ("ẹ̀ lọ sí", 42),
    ("je zuwa:", 41),
    ("次のページ", 39),
    ("abeg waka go dis one", 29),
  )

  for (width, row_count) in [(room, 1), (room + 1, 2)] {
    label = "{"o".repeat(width - 2)} o"
    rows = choice_text(label, 1_000_000, :wrapped, Language { ..english, turn_to }).lines()
    expect rows.size == row_count and unicode.display_width(rows[row_count - 1]) == 64
  }
}

expect running_head(11, 13, is_right_hand: false) == "12–14"
expect running_head(11, 13, is_right_hand: true) == " ".repeat(59) + "12–14"
expect running_head(11, 11, is_right_hand: true) == " ".repeat(62) + "12"
