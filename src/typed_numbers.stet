// Refuses a typed number, which a reader would take for one of the book's. It's either a direction,
// such as "turn to 12", or a heading, such as "— 12 —".
import unicode
import ./book { Book }
import ./explore { Exploration }
import ./story { Mistake, Phrase, Story }

const direction_in_title = "the title says to turn to a number. Reword it, or spell the number out"
const direction_in_phrase = "this line says to turn to a number. Reword it, or spell the number out"

const direction_in_scene =
  "the text says to turn to a number, which isn't one that the book keeps track of."
    + " Reword it, or lead there with a choice, such as '* Go on -> scene'"

const typed_heading = "a paragraph here looks like a passage's number. Reword it, or leave it out"

const digits = ascii_set("0123456789")
const ascii_letters = ascii_set_where(c => c is 'a'..='z' | 'A'..='Z')

// An English direction in the title is wrong whatever the rest of the file says. So the parser asks
// as soon as it has the title, and this is named before any mistake on a later line.
pub fn check_title(title: Phrase) {
  if has_direction(title.text, turn_to: none) {
    fail Mistake { line: title.line, message: direction_in_title }
  }
}

// The rest has to wait for the book, since it depends on the story's own words and on what a reader
// could be shown. Fails with the first in the story's file.
pub fn check(story: Story, explored: Exploration, finished: Book) {
  found = numbers_in_phrases(story, finished) + numbers_in_scenes(story, explored, finished)
  if found.min_by(mistake => mistake.line) is some(first) { fail first }
}

// The story's own words, if the book has them, and the title. That has passed `check_title`, but
// the words for "turn to" weren't known then.
fn numbers_in_phrases(story: Story, finished: Book) -> List<Mistake> {
  var printed = List<Phrase>(), found = List<Mistake>()
  if story.title is some(title) { printed.push(title) }
  if story.turn_to is some(words)
      and finished.passages.any(passage => not passage.targets.is_empty()) {
    printed.push(words)
  }

  if story.the_end is some(words) and finished.passages.any(passage => passage.targets.is_empty()) {
    printed.push(words)
    if has_heading(words.text) {
      found.push(Mistake { line: words.line, message: typed_heading })
    }
  }

  for phrase in printed {
    if has_direction(phrase.text, story.turn_to) {
      found.push(Mistake { line: phrase.line, message: direction_in_phrase })
    }
  }

  found
}

// It looks at what's printed, since a number can be put together from several pieces. The draft can
// be far longer than the book, and is only searched for where something came from.
fn numbers_in_scenes(story: Story, explored: Exploration, finished: Book) -> List<Mistake> {
  suspects = misleading_texts(finished, story.turn_to)
  if suspects.is_empty() { return [] }
  var found = Set<Mistake>()
  for position, situation in explored.situations {
    scene = story.scenes[situation.scene]
    wording = explored.draft.passages[position].wording
    if suspects.get(wording.text) is some(message) {
      found.add(Mistake { line: scene.line, message })
    }

    var pick = 0
    for choice in scene.choices {
      if not choice.condition.holds(situation.values) { continue }
      if suspects.get(wording.labels[pick]) is some(message) {
        found.add(Mistake { line: choice.line, message })
      }

      pick += 1
    }
  }

  found.into_list()
}

// Each text or label that has a typed number, with its message.
fn misleading_texts(finished: Book, turn_to: Phrase?) -> Map<Text, Text> {
  var suspects = Map<Text, Text>()
  for passage in finished.passages {
    if has_heading(passage.wording.text) { suspects[passage.wording.text] = typed_heading }
    if has_direction(passage.wording.text, turn_to) {
      suspects[passage.wording.text] = direction_in_scene
    }

    for label in passage.wording.labels {
      if has_direction(label, turn_to) { suspects[label] = direction_in_scene }
    }
  }

  suspects
}

fn has_heading(text: Str) -> Bool {
  text.split('\n').any(paragraph => {
    if not could_be_heading(paragraph) { return false }
    as_seen(paragraph).strip_prefix("—")?.strip_suffix("—")?.trim().to_int() is not none
  })
}

// This saves reading most paragraphs a character at a time, as `as_seen` does.
fn could_be_heading(paragraph: Str) -> Bool {
  paragraph.bytes.find_in(ascii_letters) is none
    and paragraph.contains("—")
    and has_digit(paragraph)
}

// Whether it says something like "turn to 12" or "turn to page 12", in English or in the story's
// own words.
fn has_direction(text: Str, turn_to: Phrase?) -> Bool {
  if not has_digit(text) { return false }
  seen = as_seen(text)
  has_english_direction(seen) or (turn_to is some(words) and has_own_direction(seen, words.text))
}

// "turn to" is ASCII, so the quick way to ignore case is enough. No English word has an accent just
// before "turn", so only a letter there makes it part of another word, as in "return".
fn has_english_direction(seen: Str) -> Bool {
  has_number_after("turn to ", seen.lower_ascii(), unicode.is_letter)
}

// Own words can be in any alphabet, so they need Unicode's rules for case. They can also be the end
// of a longer word that has a combining accent just before them, as "lọ" is of "ọ̀pọ̀lọ".
fn has_own_direction(seen: Str, turn_to: Str) -> Bool {
  lead = unicode.name_key(as_seen(turn_to)) + " "
  has_number_after(lead, unicode.name_key(seen), is_letter_or_accent)
}

fn is_letter_or_accent(c: Char) -> Bool {
  unicode.is_letter(c) or unicode.category(c) is :nonspacing_mark | :spacing_mark
}

// `lead` doesn't count if it begins inside a word. It may overlap itself, as "waka waka " does.
fn has_number_after(lead: Str, text: Str, is_in_word: fn(Char) -> Bool) -> Bool {
  var from = 0
  while text.bytes[from..].find_bytes(lead) is some(skipped) {
    at = from + skipped
    after = text[at + lead.size..].trim_prefix("page ").trim_prefix("passage ")
    begins_a_word = unicode.split_suffix_where(text[..at], is_in_word).1.is_empty()
    if begins_a_word and after.get(0)?.is_digit() == true { return true }
    from = at + 1
  }

  false
}

fn has_digit(text: Str) -> Bool { text.bytes.find_in(digits) is not none }

// The text as it looks on paper: one plain space between words, and no other invisible character.
fn as_seen(text: Str) -> Text {
  var seen = "", is_after_space = false
  seen.reserve(text.size)
  for c in text.chars {
    if c.is_space() {
      is_after_space = true
    } else if not unicode.is_default_ignorable(c) {
      if is_after_space and not seen.is_empty() { seen.push(' ') }
      seen.push_char(c)
      is_after_space = false
    }
  }

  seen
}
