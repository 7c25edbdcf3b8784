import ./parse/stories

fn warnings_for(source: Str) -> List<Text> {
  tale = stories.parse("variable x: no, yes\n{source}")
  find(tale, explore.explore(tale, 100)).map(warning => "{warning.line}: {warning.message}")
}

test "a loop with a way out is fine" {
  expect warnings_for("== a\n* Wait -> a\nset x to yes\n* Go -> b\nonly if x\n== b") == []
}

test "what's left out of the book is named" {
  expect warnings_for("== a\n* Go -> b\nonly if x\n* Stay -> c\n== b\n* Go -> c\n== c")
    == ["3: this choice is never on offer", "6: no reader can reach 'b'"]
}

test "a loop that only some readers can't leave is found" {
  expect warnings_for("== a\n* Wait -> a\nset x to yes\n* Go -> b\nonly if not x\n== b")
    == ["2: a reader can be left in 'a' with no way to an ending"]
}

test "a number that the writer typed is pointed out" {
  expect warnings_for("== a\nOr not.\{if not x}Turn to\n12.\{end}\n* Go (turn to 3) -> b\n== b")
    == ["2: {own_number}", "5: {own_number}"]
  expect warnings_for("== a\nYou turn to her, and then return to 12 Broad Street.") == []
}
