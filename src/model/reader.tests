// Reads a book from its printed text alone, as a person would.
import unicode
import ./tales { Lead, Sight, State, Tale }

// `lines` is the room that it takes, with the gap below it.
pub data Entry { sight: Sight, numbers: List<Int>, lines: Int }
pub data Edition { entries: Map<Int, Entry>, lead: Lead }

// It expects every line to be part of the title or of a passage, and the numbers to run from 1.
pub fn read_edition(printed: Str, tale: Tale, is_wrapped: Bool) -> Edition {
  if is_wrapped { expect printed.lines().all(fits_the_page) }
  var sections = printed.split_text("\n\n\n").list()
  expect sections.pop() == ""
  if tale.title is some(text) { expect read_title(sections.remove(0), is_wrapped) == text }
  var entries = Map<Int, Entry>()
  for index, section in sections {
    blocks = section.split_text("\n\n").list()
    expect blocks[0].trim() == "— {index + 1} —"
    choices = read_choices(blocks[blocks.size - 1], tale, is_wrapped)
    sight = Sight {
      paragraphs: blocks[1..blocks.size - 1].map(block => read_paragraph(block, is_wrapped)),
      labels: choices.map(choice => choice.0),
    }

    numbers = choices.map(choice => choice.1.to_int() else panic("that isn't a number"))
    entries[index + 1] = Entry { sight, numbers, lines: section.lines().size + 2 }
  }

  Edition { entries, lead: tale.lead() }
}

// Only a word that's too long for any row may stick out, with a choice's star and number.
fn fits_the_page(row: Str) -> Bool {
  unicode.display_width(row) <= 64 or row.words().any(word => unicode.display_width(word) > 64)
}

fn read_title(block: Str, is_wrapped: Bool) -> Text {
  if is_wrapped { block.lines().map(row => row.trim()).join(" ") } else { block }
}

fn read_paragraph(block: Str, is_wrapped: Bool) -> Text {
  if not is_wrapped { return block }
  expect block.lines().all(row => unicode.display_width(row) <= 64 or not row.contains(" "))
  block.replace("\n", " ")
}

// Each label, with what follows its "turn to".
fn read_choices(block: Str, tale: Tale, is_wrapped: Bool) -> List<(Text, Text)> {
  (lead, ending) = (tale.lead(), tale.the_end else "THE END")
  margin = if is_wrapped { (64 - unicode.display_width(ending)) / 2 } else { 0 }
  if block == " ".repeat(margin) + ending { return [] }
  if block.strip_prefix("{lead.capital} ")?.strip_suffix(".") is some(number) {
    return [("", number)]
  }

  rows: Text = if is_wrapped { block.replace("\n    ", " ") } else { block }
  choices =
    rows.lines().map(row => read_choice(row, lead, is_wrapped) else panic("that isn't a choice"))
  if is_wrapped {
    expect block == choices.map(((label, number)) => typeset(label, lead, number)).join("\n")
  }

  choices
}

// How a choice with a label has to look, when it's wrapped.
fn typeset(label: Str, lead: Lead, number: Str) -> Text {
  room = min(42, 49 - unicode.display_width(lead.plain))
  var above = "", indent = "  * ", row = ""
  for word in label.words() {
    if row.is_empty() {
      row = word
    } else if unicode.display_width("{row} {word}") <= room {
      row.add(" {word}")
    } else {
      above.add("{indent}{row}\n")
      (indent, row) = ("    ", word)
    }
  }

  above + with_dots("{indent}{row} ", " {lead.plain} {number}")
}

// The line ends in column 64, if that leaves room for a dot.
pub fn with_dots(left: Str, right: Str) -> Text {
  left + ".".repeat(max(64 - unicode.display_width(left + right), 1)) + right
}

fn read_choice(row: Str, lead: Lead, is_wrapped: Bool) -> (Text, Text)? {
  if not is_wrapped {
    (label, number) = row.cut_text("\t{lead.plain} ")
    return (label, try number)
  }

  (dotted, number) = (try row.strip_prefix("  * ")).cut_last_text(". {lead.plain} ")
  (try dotted.trim_end_chars(".").strip_suffix(" "), try number)
}

// Reads the book and the story side by side, along every choice, and expects them to agree. Returns
// the number that each state is found at.
pub fn Edition.read_beside(self, tale: Tale) -> Map<State, Int> {
  var found_at = Map<State, Int>()
  var waiting: List<(State, Int)> = [(tale.start(), 1)]
  while waiting.pop() is some((state, number)) {
    if found_at.get(state) is some(earlier) {
      expect number == earlier
      continue
    }

    found_at[state] = number
    turn = tale.play(state) else panic("a story with a mistake was printed")
    entry = @entries.get(number) else panic("there's no passage {number}")
    expect entry.sight == turn.sight
    for pick, next in turn.next { waiting.push((next, entry.numbers[pick])) }
  }

  found_at
}

// Starts with all pairs that look the same, and drops those whose choices lead to a dropped pair.
pub fn Edition.alike_pairs(self) -> Set<(Int, Int)> {
  var pairs = Set<(Int, Int)>()
  for a, first in @entries {
    for b, second in @entries {
      if first.sight == second.sight { pairs.add((a, b)) }
    }
  }

  loop {
    left = pairs.filter(((a, b)) => {
      every pick, number in @entries[a].numbers { pairs.has((number, @entries[b].numbers[pick])) }
    })

    if left.size == pairs.size { return pairs }
    pairs = left
  }
}

pub fn heading_number(line: Str) -> Int? {
  line.trim().strip_prefix("— ")?.strip_suffix(" —")?.to_int()
}

// What comes before the dots of a choice's last line, and the number that it says to turn to.
pub fn direction(line: Str, lead: Lead) -> (Text, Int)? {
  if line.strip_prefix("{lead.capital} ")?.strip_suffix(".")?.to_int() is some(number) {
    return ("", number)
  }

  (dotted, digits) = line.cut_last_text(". {lead.plain} ")
  (dotted.trim_end_chars("."), try digits?.to_int())
}
