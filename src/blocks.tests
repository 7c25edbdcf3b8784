import ./helpers { passage_of }
import ./story { english }

// Each block's lines without their margins or dots, and its gap.
fn cut_up(text: Str, labels: List<Text>) -> List<(Text, Int)> {
  passage = passage_of(text, labels.map(_ => 0), labels)
  cut(passage, 6, english).map(block => {
    expect block.position == 6 and block.height() == block.text.lines().size
    (block.text.lines().map(line => line.cut_text(" ..").0.trim()).join("|"), block.gap)
  })
}

test "the heading stays with the first line of prose, and the choices with the last" {
  long = "o".repeat(60)
  expect cut_up("First {long} third\nFourth {long}", ["Go", "Wait {long}"]) == [
    ("— 7 —||First", 0),
    (long, 0),
    ("third", 1),
    ("Fourth", 0),
    ("{long}||* Go|* Wait|{long} . turn to 1", 2),
  ]
}

test "a plain 'Turn to' or THE END stays with the last line of prose" {
  expect cut_up("A\nB", [""]) == [("— 7 —||A", 1), ("B||Turn to 1.", 2)]
  expect cut_up("A\nB", []) == [("— 7 —||A", 1), ("B||THE END", 2)]
}

test "a passage with one line of prose, or none, stays whole" {
  expect cut_up("A", ["Go", "Stay"]) == [("— 7 —||A||* Go|* Stay", 2)]
  expect cut_up("", ["Go", "Stay"]) == [("— 7 —||* Go|* Stay", 2)]
  expect cut_up("", []) == [("— 7 —||THE END", 2)]
}
