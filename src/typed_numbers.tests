import ./compile
import ./parse/stories

fn complaint(source: Str) -> Text {
  tale = stories.parse("variable x: no, yes\n{source}")
  made = compile.compile(tale, 100, 1)
  check(tale, made.explored, made.book) catch Mistake(e) { return "{e.line}: {e.message}" }
  "accepted"
}

test "a number that the writer typed is refused, in a text or a label" {
  choice = "* Go (turn to 3) -> b\n== b"
  expect complaint("== a\nOr not.\{if not x}Turn to\n12.\{end}\n{choice}") == "2: {own_number}"
  expect complaint("== a\nOr not.\{if x}Turn to\n12.\{end}\n{choice}") == "5: {own_number}"
  expect complaint("== a\nYou turn to her, and then return to 12 Broad Street.") == "accepted"
}

test "so is one that's put together as the story is played, or worded another way" {
  words = each(
    `Turn to {n}.`,
    `{if not x}Turn to{else}Look at{end} 12.`,
    `{if x}Run and t{else}T{end}urn to 12.`,
    `"Turn to 12," she says.`,
    "Or—turn to page 12.",
    "Turn to passage 12.",
    "Turn to\u{a0}12.",
  )

  later = "* Hide -> b\nonly if x\n* Go -> b\n* {words} -> b\n== b"
  expect complaint("variable n: 7, 8\n== a\n{words}\n{later}") == "3: {own_number}"
  expect complaint("variable n: 7, 8\n== a\nRain.\n{later}") == "8: {own_number}"
}

test "so is a paragraph that could be taken for a passage's heading" {
  expect complaint("== a\nPart one ends.\n\n— 2 —\n\nPart two begins.") == "2: {own_heading}"
  expect complaint("== a\n—\u{a0}2\u{a0}—") == "2: {own_heading}"
  expect complaint("== a\nShe counts — 2 — and stops.\n\n— So —") == "accepted"
}

test "of several, it's the first in the file that's named, and not the first that's read" {
  expect complaint("== a\n-> c\n== b\nTurn to 4.\n== c\nTurn to 5.\n-> b") == "4: {own_number}"
}
