// Sets passages as plain text.
part printed

import unicode
import unicode/wrapping
import ./book { Passage }
import ./story { Language, english }

// Unwrapped text is for a word processor, which breaks the lines itself.
pub type Style = wrapped | unwrapped

const columns = 64

// This leaves room for the indent, some dots, "turn to" and a long number.
const label_columns = 42

pub fn title_text(title: Str, style: Style) -> Text {
  rows: List<Text> = match style {
    :wrapped => wrap(title, columns)
    :unwrapped => [title]
  }

  rows.map(row => centered(row, style)).join("\n").trim_end() + "\n\n\n"
}

// The title without the gap below it. One with no words leaves its page blank.
pub fn title_page(title: Str) -> Text {
  if title.is_empty() { "" } else { "{title_text(title, :wrapped).trim_end()}\n" }
}

// A passage's text, with the gap below it. Its heading comes before `prose_start`, and its choices
// or THE END begin at `prose_end`.
pub data SetPassage { text: Text, prose_start: Size, prose_end: Size }

pub fn passage_text(passage: Passage, position: Size, style: Style, language: Language) -> Text {
  claim result.bytes == printed_passage(passage, position, style, language)

  set_passage(passage, position, style, language).text
}

pub fn set_passage(
  passage: Passage,
  position: Size,
  style: Style,
  language: Language,
) -> SetPassage {
  claim result.text.bytes == printed_passage(passage, position, style, language)

  var text = centered("— {number(position)} —", style) + "\n\n"
  prose_start = text.size
  add_prose(edit text, passage.wording.text, style)
  prose_end = text.size
  add_choices(edit text, passage, style, language)
  if passage.targets.is_empty() { text.add("{centered(language.the_end, style)}\n") }
  SetPassage { text: text + "\n\n", prose_start, prose_end }
}

fn add_prose(edit text: Text, prose: Str, style: Style) {
  claim text.bytes == (old text).bytes + printed_prose(prose, style)

  for paragraph in prose.lines() {
    text.add(match style {
      :wrapped => "{wrapped_paragraph(paragraph)}\n\n"
      :unwrapped => "{paragraph}\n\n"
    })
  }
}

fn add_choices(edit text: Text, passage: Passage, style: Style, language: Language) {
  claim text.bytes
    == (old text).bytes + printed_choices(passage, passage.wording.labels.size, style, language)

  for pick, label in passage.wording.labels {
    invariant text.bytes == (old text).bytes + printed_choices(passage, pick, style, language)

    text.add("{choice_text(label, number(passage.targets[pick]), style, language)}\n")
  }
}

// The lines that a passage takes in the wrapped layout, with the gap below it.
pub fn passage_height(passage: Passage, language: Language) -> Size {
  height(passage_text(passage, 0, :wrapped, language))
}

pub fn height(text: Str) -> Size { text.bytes.count(byte => byte == '\n') }

// It names the first and last passages on a page, at the page's outer edge.
pub fn running_head(first: Size, last: Size, is_right_hand: Bool) -> Text {
  span = if first == last { "{number(first)}" } else { "{number(first)}–{number(last)}" }
  if is_right_hand { span.pad_start(columns) } else { span }
}

fn number(position: Size) -> Int { position + 1 }

fn choice_text(label: Str, destination: Int, style: Style, language: Language) -> Text {
  if label.is_empty() { return "{language.capitalized_turn_to} {destination}." }
  digits = "{destination}"
  match style {
    :wrapped => "{dotted_label(label, language.turn_to, digits.size)} {language.turn_to} {digits}"
    :unwrapped => "{label}\t{language.turn_to} {digits}"
  }
}

// Words that are wider than "turn to" take their extra columns from the label.
fn dotted_label(label: Str, turn_to: Str, digit_count: Int) -> Text {
  width = unicode.display_width(turn_to)
  rows = wrap(label, label_columns - max(width - english.turn_to.size, 0))
  used = unicode.display_width("  * {rows[rows.size - 1]}  ") + width + " ".size + digit_count
  "  * {rows.join("\n    ")} {".".repeat(max(columns - used, 1))}"
}

fn wrapped_paragraph(paragraph: Str) -> Text { wrap(paragraph, columns).join("\n") }

fn wrap(paragraph: Str, width: Int) -> List<Text> {
  wrapping.at_spaces(paragraph, F64(width), word => F64(unicode.display_width(word)))
}

fn centered(text: Str, style: Style) -> Text { margin(text, style) + text }

fn margin(text: Str, style: Style) -> Text {
  match style {
    :wrapped => " ".repeat((columns - unicode.display_width(text)) / 2)
    :unwrapped => ""
  }
}
