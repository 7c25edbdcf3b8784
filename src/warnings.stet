// Finds what a writer probably didn't mean, though it can be printed.
import graph { Graph }
import ./explore { Exploration }
import ./story { Mistake, Piece, Story }

// They come in the order of the story's lines.
pub fn find(tale: Story, explored: Exploration) -> List<Mistake> {
  var visits = List.filled(tale.scenes.size, List<Size>())
  for position, situation in explored.situations { visits[situation.scene].push(position) }
  can_end = can_reach_an_ending(explored)
  var found = List<Mistake>()
  for index, scene in tale.scenes {
    if visits[index].is_empty() {
      found.push(Mistake { line: scene.line, message: "no reader can reach '{scene.name}'" })
      continue
    }

    if visits[index].any(position => not can_end[position]) {
      message = "a reader can be left in '{scene.name}' with no way to an ending"
      found.push(Mistake { line: scene.line, message })
    }

    if has_direction(scene.text) {
      found.push(Mistake { line: scene.line, message: own_number })
    }

    for choice in scene.choices {
      if not visits[index].any(
        position => choice.condition.holds(explored.situations[position].values)
      ) {
        found.push(Mistake { line: choice.line, message: "this choice is never on offer" })
      } else if has_direction(choice.label) {
        found.push(Mistake { line: choice.line, message: own_number })
      }
    }
  }

  found
}

const own_number = "the text says to turn to a number, which isn't one that the book keeps track of"

fn can_reach_an_ending(explored: Exploration) -> List<Bool> {
  passages = explored.draft.passages
  links =
    Graph.of(passages, (edit edges, passage) => for target in passage.targets { edges.add(target) })
  links.ancestors(passages.map(passage => passage.targets.is_empty()))
}

// Whether the writer has typed something like "turn to 12" herself.
fn has_direction(pieces: [Piece]) -> Bool {
  text = all_words(pieces).lower_ascii()
  words = text.words().list()
  any at in 2..words.size {
    words[at - 2].trim_prefix("(") == "turn" and words[at - 1] == "to" and words[at][0].is_digit()
  }
}

fn all_words(pieces: [Piece]) -> Text {
  var text = ""
  for piece in pieces {
    match piece {
      :words(words) => text.add(words)
      :value_of(_) => text.add("…")
      :first_of(branches) => for branch in branches { text.add(" {all_words(branch.pieces)} ") }
    }
  }

  text
}
