// Finds what a writer probably didn't mean, though it can be printed.
import graph { Graph }
import unicode
import ./book { Book }
import ./explore { Exploration }
import ./story { Mistake, Story }

// They come in the order of the story's lines.
pub fn find(tale: Story, explored: Exploration, finished: Book) -> List<Mistake> {
  var visits = List.filled(tale.scenes.size, List<Size>())
  for position, situation in explored.situations { visits[situation.scene].push(position) }
  can_end = can_reach_an_ending(explored)
  var found = List<Mistake>()
  for index, scene in tale.scenes {
    if visits[index].is_empty() {
      found.push(Mistake { line: scene.line, message: "no reader can reach '{scene.name}'" })
      continue
    }

    if visits[index].any(position => not can_end[position]) {
      message = "a reader can be left in '{scene.name}' with no way to an ending"
      found.push(Mistake { line: scene.line, message })
    }

    for choice in scene.choices {
      if not visits[index].any(
        position => choice.condition.holds(explored.situations[position].values)
      ) {
        found.push(Mistake { line: choice.line, message: "this choice is never on offer" })
      }
    }
  }

  found.append(stray_numbers(tale, explored, finished))
  found.sort_by(warning => warning.line)
  found
}

const own_number = "the text says to turn to a number, which isn't one that the book keeps track of"
const own_heading = "a paragraph here looks like a passage's number"

fn can_reach_an_ending(explored: Exploration) -> List<Bool> {
  passages = explored.draft.passages
  links =
    Graph.of(passages, (edit edges, passage) => for target in passage.targets { edges.add(target) })
  links.ancestors(passages.map(passage => passage.targets.is_empty()))
}

// It looks at what's printed, since a number can be put together from several pieces. The draft can
// be far longer than the book, and is only searched for where something came from.
fn stray_numbers(tale: Story, explored: Exploration, finished: Book) -> List<Mistake> {
  suspects = misleading_texts(finished)
  if suspects.is_empty() { return [] }
  var found = Set<Mistake>()
  for position, situation in explored.situations {
    scene = tale.scenes[situation.scene]
    wording = explored.draft.passages[position].wording
    if suspects.get(wording.text) is some(message) {
      found.add(Mistake { line: scene.line, message })
    }

    var pick = 0
    for choice in scene.choices {
      if not choice.condition.holds(situation.values) { continue }
      if suspects.get(wording.labels[pick]) is some(message) {
        found.add(Mistake { line: choice.line, message })
      }

      pick += 1
    }
  }

  found.into_list()
}

// Each text or label that has a number of the writer's own, with its warning.
fn misleading_texts(finished: Book) -> Map<Text, Text> {
  var suspects = Map<Text, Text>()
  for passage in finished.passages {
    if has_heading(passage.wording.text) { suspects[passage.wording.text] = own_heading }
    if has_direction(passage.wording.text) { suspects[passage.wording.text] = own_number }
    for label in passage.wording.labels {
      if has_direction(label) { suspects[label] = own_number }
    }
  }

  suspects
}

fn has_heading(text: Str) -> Bool {
  text.split('\n').any(paragraph => {
    inside = paragraph.strip_prefix("—")?.strip_suffix("—") else return false
    unicode.trim(inside).to_int() is not none
  })
}

const digits = ascii_set("0123456789")

// Whether it says something like "turn to 12" or "turn to page 12".
fn has_direction(text: Str) -> Bool {
  if text.bytes.find_in(digits) is none { return false }
  lowered = unicode.words(text).join(" ").lower_ascii()
  parts = lowered.split_text("turn to ").list()
  any at in 1..parts.size {
    unicode.split_suffix_where(parts[at - 1], unicode.is_letter).1.is_empty()
      and parts[at].trim_prefix("page ").trim_prefix("passage ").bytes.find_in(digits) == 0
  }
}
