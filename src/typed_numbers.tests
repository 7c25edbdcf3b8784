import ./compile
import ./helpers { complaint }
import ./model/marks
import ./parse/stories

fn check_story(source: Str) {
  story = stories.parse("variable x: no, yes\n{source}")
  made = compile.compile(story, 100, 1)
  check(story, made.explored, made.book)
}

test "a number that the writer typed is refused, in a text or a label" {
  choice = "* Go (turn to 3) -> b\n== b"
  expect complaint(check_story, "== a\nOr not.\{if not x}Turn to\n12.\{end}\n{choice}")
    == "2: {direction_in_scene}"
  expect complaint(check_story, "== a\nOr not.\{if x}Turn to\n12.\{end}\n{choice}")
    == "5: {direction_in_scene}"
  expect complaint(check_story, "== a\nYou turn to her, and then return to 12 Broad Street.")
    == "accepted"
}

test "a number is refused if it's put together as the story is played, or worded another way" {
  words = each(
    `Turn to {n}.`,
    `{if not x}Turn to{else}Look at{end} 12.`,
    `{if x}Run and t{else}T{end}urn to 12.`,
    `"Turn to 12," she says.`,
    "Or—turn to page 12.",
    "Turn to passage 12.",
    "Turn to\u{a0}12.",
  )

  later = "* Hide -> b\nonly if x\n* Go -> b\n* {words} -> b\n== b"
  expect complaint(check_story, "variable n: 7, 8\n== a\n{words}\n{later}")
    == "3: {direction_in_scene}"
  expect complaint(check_story, "variable n: 7, 8\n== a\nRain.\n{later}")
    == "8: {direction_in_scene}"
}

test "a paragraph that could be taken for a passage's heading is refused" {
  expect complaint(check_story, "== a\nPart one ends.\n\n— 2 —\n\nPart two begins.")
    == "2: {typed_heading}"
  expect complaint(check_story, "== a\n—\u{a0}2\u{a0}—") == "2: {typed_heading}"
  expect complaint(check_story, "== a\nShe counts — 2 — and stops.\n\n— So —") == "accepted"
}

test "of several numbers, the first in the file is named, and not the first that's read" {
  expect complaint(check_story, "== a\n-> c\n== b\nTurn to 4.\n== c\nTurn to 5.\n-> b")
    == "4: {direction_in_scene}"
}

test "a number is refused after the story's own words too, and still after the English ones" {
  words = each(
    "Lọ sí 12.",
    "LỌ SÍ 12",
    "Tàbí—lọ\u{a0}sí page 12.",
    "Lo\u{ad}\u{323} si\u{301} \u{200e}12.",
    `Lọ {if x}bá{else}sí{end} 12.`,
    "Turn to 12.",
  )

  expect complaint(check_story, "turn to: lọ sí\n== a\n{words}") == "3: {direction_in_scene}"
  expect complaint(check_story, "turn to: Lọ\u{a0}Sí\n== a\n* {words} -> a")
    == "4: {direction_in_scene}"
}

test "a number is refused after own words that overlap themselves" {
  expect complaint(check_story, "turn to: waka waka\n== a\nKwaka waka waka 12.")
    == "3: {direction_in_scene}"
}

test "a number is accepted after words that aren't the story's own for 'turn to'" {
  expect complaint(check_story, "turn to: lọ\n== a\nLọ sí 12. Ọpọlọ 2, ọ̀pọ̀lọ 3. Lo 4. Lọ̀ 5. Lọ.")
    == "accepted"
  expect complaint(check_story, "the end: lọ sí\n== a\nLọ sí 12.") == "accepted"
}

test "an accent just before them hides a story's own words, but not the English ones" {
  expect complaint(check_story, "turn to: lọ\n== a\nỌ̀lọ 3.") == "accepted"
  expect complaint(check_story, "turn to: lọ\n== a\nỌ̀turn to 3.") == "3: {direction_in_scene}"
}

test "an English number in the title comes after mistakes above it, and before those below" {
  expect complaint(check_story, "title: Turn to 12\nOnce\n== a") == "2: {direction_in_title}"
  expect complaint(check_story, "Once\ntitle: Turn to 12\n== a").starts_with("2: expected 'title:'")
  expect complaint(check_story, "the end: Turn to 1\ntitle: Turn to 12\n== a")
    == "3: {direction_in_title}"
}

test "the title and a story's own words can't have a number, whichever line comes first" {
  (lines, line) = each(
    ("title: Lọ sí 12\nturn to: lọ sí", 2),
    ("turn to: lọ sí\ntitle: Lọ sí 12", 3),
    ("the end: Lọ sí 1\nturn to: lọ sí", 2),
    ("the end: Now turn to 1", 2),
    ("turn to: turn to 5 or", 2),
  )

  expect complaint(check_story, "{lines}\n== a\n-> b\n== b\nTurn to 3.")
    == "{line}: {direction_in_phrase}"
  expect complaint(check_story, "the end: — 2 —\n== a") == "2: {typed_heading}"
}

test "a story's own words can have a number if no reader is shown them" {
  expect complaint(check_story, "the end: Now turn to 1\n== a\n-> a\n== attic") == "accepted"
  expect complaint(check_story, "turn to: turn to 5 or\n== a\n== attic\n-> a") == "accepted"
}

test "the book's own numbers can follow any words" {
  expect complaint(check_story, "turn to: turn to page\nthe end: End of part 1\n== a\n-> b\n== b")
    == "accepted"
}

test "no invisible character changes whether a number is refused, wherever in it that's put" {
  (template, typed, is_refused) = each(
    ("== a\nOne.\n\nTYPED\n\nTwo.", "— 12 —", true),
    ("== a\nTYPED", "—\u{a0}2—", true),
    ("== a\n\{if not x}TYPED\{end}", "— 2 —", true),
    ("the end: TYPED\n== a", "— 1 —", true),
    ("== a\nTYPED", "Turn to page 12", true),
    ("== a\n* TYPED -> a", "Turn to 2", true),
    ("title: TYPED\nturn to: lọ sí\n== a", "Lọ sí 2", true),
    ("== a\nTYPED", "— 1 2 —", false),
    ("== a\nTYPED", "Return to 2", false),
  )

  plain = complaint(check_story, template.replace("TYPED", typed))
  expect (plain != "accepted") == is_refused
  for mark in marks.samples() {
    for at in unicode.char_indices(typed).map(((offset, _)) => offset) + [typed.size] {
      expect complaint(check_story, template.replace("TYPED", "{typed[..at]}{mark}{typed[at..]}"))
        == plain
    }
  }
}
