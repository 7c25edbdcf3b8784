// Refuses a number of the writer's own that a reader would take for a passage's.
import unicode
import ./book { Book }
import ./explore { Exploration }
import ./spacing
import ./story { Mistake, Phrase, Story }

const own_number =
  "the text says to turn to a number, which isn't one that the book keeps track of."
    + " Reword it, or lead there with a choice, such as '* Go on -> scene'"

const own_heading = "a paragraph here looks like a passage's number. Reword it, or leave it out"

const number_in_phrase = "this line says to turn to a number. Reword it, or spell the number out"

// Fails with the first in the story's file.
pub fn check(story: Story, explored: Exploration, finished: Book) {
  found = misleading_phrases(story, finished) + stray_numbers(story, explored, finished)
  if found.min_by(mistake => mistake.line) is some(first) { fail first }
}

// The title and the story's own words, if the book has them.
fn misleading_phrases(story: Story, finished: Book) -> List<Mistake> {
  var printed = List<Phrase>(), found = List<Mistake>()
  if story.title is some(title) { printed.push(title) }
  if story.turn_to is some(words)
      and finished.passages.any(passage => not passage.targets.is_empty()) {
    printed.push(words)
  }

  if story.the_end is some(words) and finished.passages.any(passage => passage.targets.is_empty()) {
    printed.push(words)
    if has_heading(words.text) {
      found.push(Mistake { line: words.line, message: own_heading })
    }
  }

  for phrase in printed {
    if has_direction(phrase.text, story.turn_to) {
      found.push(Mistake { line: phrase.line, message: number_in_phrase })
    }
  }

  found
}

// It looks at what's printed, since a number can be put together from several pieces. The draft can
// be far longer than the book, and is only searched for where something came from.
fn stray_numbers(story: Story, explored: Exploration, finished: Book) -> List<Mistake> {
  suspects = misleading_texts(finished, story.turn_to)
  if suspects.is_empty() { return [] }
  var found = Set<Mistake>()
  for position, situation in explored.situations {
    scene = story.scenes[situation.scene]
    wording = explored.draft.passages[position].wording
    if suspects.get(wording.text) is some(message) {
      found.add(Mistake { line: scene.line, message })
    }

    var pick = 0
    for choice in scene.choices {
      if not choice.condition.holds(situation.values) { continue }
      if suspects.get(wording.labels[pick]) is some(message) {
        found.add(Mistake { line: choice.line, message })
      }

      pick += 1
    }
  }

  found.into_list()
}

// Each text or label that has a number of the writer's own, with its message.
fn misleading_texts(finished: Book, own_words: Phrase?) -> Map<Text, Text> {
  var suspects = Map<Text, Text>()
  for passage in finished.passages {
    if has_heading(passage.wording.text) { suspects[passage.wording.text] = own_heading }
    if has_direction(passage.wording.text, own_words) {
      suspects[passage.wording.text] = own_number
    }

    for label in passage.wording.labels {
      if has_direction(label, own_words) { suspects[label] = own_number }
    }
  }

  suspects
}

fn has_heading(text: Str) -> Bool {
  text.split('\n').any(paragraph => {
    trimmed = unicode.trim_where(paragraph, spacing.is_invisible)
    inside = trimmed.strip_prefix("—")?.strip_suffix("—") else return false

    // Speech is often set between dashes too, and `as_seen` is slow.
    number = unicode.trim_where(inside, spacing.is_invisible)
    number.bytes.last()?.is_digit() == true and as_seen(number).to_int() is not none
  })
}

const digits = ascii_set("0123456789")

// Whether it says something like "turn to 12" or "turn to page 12", as it looks on paper, in
// English or with the story's own words for "turn to".
pub fn has_direction(text: Str, own_words: Phrase?) -> Bool {
  if text.bytes.find_in(digits) is none { return false }
  seen = as_seen(text)
  if has_number_after("turn to ", seen.lower_ascii(), unicode.is_letter) { return true }
  words = own_words else return false
  lead = unicode.name_key(as_seen(words.text)) + " "
  has_number_after(lead, unicode.name_key(seen), is_letter_or_accent)
}

fn as_seen(text: Str) -> Text {
  unicode.words(unicode.split_where(text, unicode.is_default_ignorable).join("")).join(" ")
}

fn is_letter_or_accent(c: Char) -> Bool {
  unicode.is_letter(c) or unicode.category(c) is :nonspacing_mark | :spacing_mark
}

// `lead` doesn't count if it begins inside a word. It may overlap itself, as "waka waka " does.
fn has_number_after(lead: Str, text: Str, is_in_word: fn(Char) -> Bool) -> Bool {
  var from = 0
  while text.bytes[from..].find_bytes(lead) is some(skipped) {
    at = from + skipped
    after = text[at + lead.size..].trim_prefix("page ").trim_prefix("passage ")
    begins_a_word = unicode.split_suffix_where(text[..at], is_in_word).1.is_empty()
    if begins_a_word and after.get(0)?.is_digit() == true { return true }
    from = at + 1
  }

  false
}
