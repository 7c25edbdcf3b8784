// Refuses a number of the writer's own that a reader would take for a passage's.
import unicode
import ./book { Book }
import ./explore { Exploration }
import ./story { Mistake, Story }

const own_number =
  "the text says to turn to a number, which isn't one that the book keeps track of."
    + " Reword it, or lead there with a choice, such as '* Go on -> scene'"

const own_heading = "a paragraph here looks like a passage's number. Reword it, or leave it out"

// Fails with the first in the story's file.
pub fn check(tale: Story, explored: Exploration, finished: Book) {
  found = stray_numbers(tale, explored, finished)
  if found.min_by(mistake => mistake.line) is some(first) { fail first }
}

// It looks at what's printed, since a number can be put together from several pieces. The draft can
// be far longer than the book, and is only searched for where something came from.
fn stray_numbers(tale: Story, explored: Exploration, finished: Book) -> List<Mistake> {
  suspects = misleading_texts(finished)
  if suspects.is_empty() { return [] }
  var found = Set<Mistake>()
  for position, situation in explored.situations {
    scene = tale.scenes[situation.scene]
    wording = explored.draft.passages[position].wording
    if suspects.get(wording.text) is some(message) {
      found.add(Mistake { line: scene.line, message })
    }

    var pick = 0
    for choice in scene.choices {
      if not choice.condition.holds(situation.values) { continue }
      if suspects.get(wording.labels[pick]) is some(message) {
        found.add(Mistake { line: choice.line, message })
      }

      pick += 1
    }
  }

  found.into_list()
}

// Each text or label that has a number of the writer's own, with its message.
fn misleading_texts(finished: Book) -> Map<Text, Text> {
  var suspects = Map<Text, Text>()
  for passage in finished.passages {
    if has_heading(passage.wording.text) { suspects[passage.wording.text] = own_heading }
    if has_direction(passage.wording.text) { suspects[passage.wording.text] = own_number }
    for label in passage.wording.labels {
      if has_direction(label) { suspects[label] = own_number }
    }
  }

  suspects
}

fn has_heading(text: Str) -> Bool {
  text.split('\n').any(paragraph => {
    inside = paragraph.strip_prefix("—")?.strip_suffix("—") else return false
    unicode.trim(inside).to_int() is not none
  })
}

const digits = ascii_set("0123456789")

// Whether it says something like "turn to 12" or "turn to page 12", as it looks on paper.
pub fn has_direction(text: Str) -> Bool {
  if text.bytes.find_in(digits) is none { return false }
  seen = unicode.split_where(text, unicode.is_default_ignorable).join("")
  lowered = unicode.words(seen).join(" ").lower_ascii()
  parts = lowered.split_text("turn to ").list()
  any at in 1..parts.size {
    unicode.split_suffix_where(parts[at - 1], unicode.is_letter).1.is_empty()
      and parts[at].trim_prefix("page ").trim_prefix("passage ").bytes.find_in(digits) == 0
  }
}
