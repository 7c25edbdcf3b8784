import ./compile
import ./model/tales { State, Tale }
import ./model/writer
import ./parse/stories

fn warnings_for(source: Str) -> List<Text> {
  story = stories.parse("variable x: no, yes\n{source}")
  made = compile.compile(story, 100, 1)
  find(story, made.explored).map(warning => "{warning.line}: {warning.message}")
}

test "a loop with a way out is fine" {
  expect warnings_for("== a\n* Wait -> a\nset x to yes\n* Go -> b\nonly if x\n== b") == []
}

test "what's left out of the book is named" {
  expect warnings_for("== a\n* Go -> b\nonly if x\n* Stay -> c\n== b\n* Go -> c\n== c")
    == ["3: this choice is never on offer", "6: no reader can reach 'b'"]
}

test "a loop that only some readers can't leave is found" {
  expect warnings_for("== a\n* Wait -> a\nset x to yes\n* Go -> b\nonly if not x\n== b")
    == ["2: a reader can be left in 'a' with no way to an ending"]
}

fn can_end(tale: Tale, start: State) -> Bool {
  var seen = Set<State>(), waiting: List<State> = [start]
  while waiting.pop() is some(state) {
    if not seen.add(state) { continue }
    turn = tale.play(state) else panic("the story is sound")
    if turn.next.is_empty() { return true }
    waiting.extend(turn.next)
  }

  false
}

fn model_warnings(tale: Tale) -> List<Text> {
  reached = tale.distances().keys()
  var messages = List<Text>()
  for number, scene in tale.scenes {
    there = reached.filter(state => state.scene == number)
    if there.is_empty() {
      messages.push("no reader can reach 's{number}'")
      continue
    }

    if not there.all(state => can_end(tale, state)) {
      messages.push("a reader can be left in 's{number}' with no way to an ending")
    }

    for choice in scene.choices {
      if there.all(state => not tale.allows(choice.gate, state.values)) {
        messages.push("this choice is never on offer")
      }
    }
  }

  messages
}

test "random stories get just the warnings that a plain model gives" {
  for tale in writer.sound_tales(300) {
    story = stories.parse(tale.source())
    made = compile.compile(story, 1000, 1)
    expect find(story, made.explored).map(warning => warning.message) == model_warnings(tale)
  }
}
