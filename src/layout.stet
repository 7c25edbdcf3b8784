// Sets passages as plain text.
part printed

import unicode
import unicode/wrapping
import ./book { Passage }

// Unwrapped text is for a word processor, which breaks the lines itself.
pub type Style = wrapped | unwrapped

pub const lines_per_page = 40
const columns = 64
const label_columns = 42  // This leaves room for the indent, some dots and a long number.

pub fn title_text(title: Str, style: Style) -> Text {
  rows: List<Text> = match style {
    :wrapped => wrap(title, columns)
    :unwrapped => [title]
  }

  rows.map(row => centered(row, style)).join("\n").trim_end() + "\n\n\n"
}

// The title without the gap below it. One with no words leaves its page blank.
pub fn title_page(title: Str) -> Text {
  if title.is_empty() { "" } else { "{title_text(title, :wrapped).trim_end()}\n" }
}

// This includes the gap below the passage.
pub fn passage_text(passage: Passage, position: Size, style: Style) -> Text {
  claim result.bytes == printed_passage(passage, position, style)

  var text = centered("— {number(position)} —", style) + "\n\n"
  add_prose(edit text, passage.wording.text, style)
  add_choices(edit text, passage, style)
  if passage.targets.is_empty() { text.add("{centered("THE END", style)}\n") }
  text + "\n\n"
}

fn add_prose(edit text: Text, prose: Str, style: Style) {
  claim text.bytes == (old text).bytes + printed_prose(prose, style)

  for paragraph in prose.lines() {
    text.add(match style {
      :wrapped => "{wrapped_paragraph(paragraph)}\n\n"
      :unwrapped => "{paragraph}\n\n"
    })
  }
}

fn add_choices(edit text: Text, passage: Passage, style: Style) {
  claim text.bytes
    == (old text).bytes + printed_choices(passage, passage.wording.labels.size, style)

  for pick, label in passage.wording.labels {
    invariant text.bytes == (old text).bytes + printed_choices(passage, pick, style)

    text.add("{choice_text(label, number(passage.targets[pick]), style)}\n")
  }
}

pub fn line_count(passage: Passage) -> Size { passage_text(passage, 0, :wrapped).count("\n") }

pub fn height(text: Str) -> Size { text.bytes.count(byte => byte == '\n') }

// It names the first and last passages on a page, at the page's outer edge.
pub fn running_head(first: Size, last: Size, is_right_hand: Bool) -> Text {
  span = if first == last { "{number(first)}" } else { "{number(first)}–{number(last)}" }
  if is_right_hand { span.pad_start(columns) } else { span }
}

fn number(position: Size) -> Int { position + 1 }

fn choice_text(label: Str, destination: Int, style: Style) -> Text {
  if label.is_empty() { return "Turn to {destination}." }
  direction = "turn to {destination}"
  match style {
    :wrapped => "{dotted_label(label, direction.size)} {direction}"
    :unwrapped => "{label}\t{direction}"
  }
}

fn dotted_label(label: Str, reserved: Int) -> Text {
  rows = wrap(label, label_columns)
  used = unicode.display_width("  * {rows[rows.size - 1]}  ") + reserved
  "  * {rows.join("\n    ")} {".".repeat(max(columns - used, 1))}"
}

fn wrapped_paragraph(paragraph: Str) -> Text { wrap(paragraph, columns).join("\n") }

fn wrap(paragraph: Str, width: Int) -> List<Text> {
  wrapping.at_spaces(paragraph, F64(width), word => F64(unicode.display_width(word)))
}

fn centered(text: Str, style: Style) -> Text { margin(text, style) + text }

fn margin(text: Str, style: Style) -> Text {
  match style {
    :wrapped => " ".repeat((columns - unicode.display_width(text)) / 2)
    :unwrapped => ""
  }
}
