import ./compile
import ./model/tales { State, Tale }
import ./model/writer
import ./parse/stories

fn warnings_for(source: Str) -> List<Text> {
  tale = stories.parse("variable x: no, yes\n{source}")
  made = compile.compile(tale, 100, 1)
  find(tale, made.explored, made.book).map(warning => "{warning.line}: {warning.message}")
}

test "a loop with a way out is fine" {
  expect warnings_for("== a\n* Wait -> a\nset x to yes\n* Go -> b\nonly if x\n== b") == []
}

test "what's left out of the book is named" {
  expect warnings_for("== a\n* Go -> b\nonly if x\n* Stay -> c\n== b\n* Go -> c\n== c")
    == ["3: this choice is never on offer", "6: no reader can reach 'b'"]
}

test "a loop that only some readers can't leave is found" {
  expect warnings_for("== a\n* Wait -> a\nset x to yes\n* Go -> b\nonly if not x\n== b")
    == ["2: a reader can be left in 'a' with no way to an ending"]
}

test "a number that the writer typed is pointed out" {
  expect warnings_for("== a\nOr not.\{if not x}Turn to\n12.\{end}\n* Go (turn to 3) -> b\n== b")
    == ["2: {own_number}", "5: {own_number}"]
  expect warnings_for("== a\nYou turn to her, and then return to 12 Broad Street.") == []
}

test "so is one that's put together as the story is played, or worded another way" {
  words = each(
    `Turn to {n}.`,
    `{if not x}Turn to{else}Look at{end} 12.`,
    `{if x}Run and t{else}T{end}urn to 12.`,
    `"Turn to 12," she says.`,
    "Or—turn to page 12.",
    "Turn to passage 12.",
    "Turn to\u{a0}12.",
  )

  later = "* Hide -> b\nonly if x\n* Go -> b\n* {words} -> b\n== b"
  expect warnings_for("variable n: 7, 8\n== a\n{words}\n{later}")
    == ["3: {own_number}", "5: this choice is never on offer", "8: {own_number}"]
}

test "a paragraph that could be taken for a passage's heading is pointed out" {
  expect warnings_for("== a\nPart one ends.\n\n— 2 —\n\nPart two begins.") == ["2: {own_heading}"]
  expect warnings_for("== a\n—\u{a0}2\u{a0}—") == ["2: {own_heading}"]
  expect warnings_for("== a\nShe counts — 2 — and stops.\n\n— So —") == []
}

fn can_end(model: Tale, start: State) -> Bool {
  var seen = Set<State>(), waiting: List<State> = [start]
  while waiting.pop() is some(state) {
    if not seen.add(state) { continue }
    turn = model.play(state) else panic("the story is sound")
    if turn.next.is_empty() { return true }
    waiting.extend(turn.next)
  }

  false
}

fn model_warnings(model: Tale) -> List<Text> {
  reached = model.distances().keys()
  var messages = List<Text>()
  for number, scene in model.scenes {
    there = reached.filter(state => state.scene == number)
    if there.is_empty() {
      messages.push("no reader can reach 's{number}'")
      continue
    }

    if not there.all(state => can_end(model, state)) {
      messages.push("a reader can be left in 's{number}' with no way to an ending")
    }

    for choice in scene.choices {
      if there.all(state => not model.allows(choice.gate, state.values)) {
        messages.push("this choice is never on offer")
      }
    }
  }

  messages
}

test "random stories get just the warnings that a plain model gives" {
  for model in writer.sound_tales(300) {
    tale = stories.parse(model.source())
    made = compile.compile(tale, 1000, 1)
    expect find(tale, made.explored, made.book).map(warning => warning.message)
      == model_warnings(model)
  }
}
