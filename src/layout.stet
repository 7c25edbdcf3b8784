// Sets passages as plain text.
import unicode
import unicode/wrapping
import ./book { Passage }

// Unwrapped text is for a word processor, which breaks the lines itself.
pub type Style = wrapped | unwrapped

pub const lines_per_page = 40
const columns = 64
const label_columns = 42  // This leaves room for the indent, some dots and a long number.

pub fn title_text(title: Str, style: Style) -> Text { "{centered(title, style)}\n\n\n" }

// This includes the gap below the passage.
pub fn passage_text(passage: Passage, position: Size, style: Style) -> Text {
  var text = centered("— {number(position)} —", style) + "\n\n"
  for paragraph in passage.wording.text.lines() {
    text.add(match style {
      :wrapped => "{wrap(paragraph, columns).join("\n")}\n\n"
      :unwrapped => "{paragraph}\n\n"
    })
  }

  for pick, label in passage.wording.labels {
    text.add("{choice_text(label, number(passage.targets[pick]), style)}\n")
  }

  if passage.targets.is_empty() { text.add("{centered("THE END", style)}\n") }
  text + "\n\n"
}

pub fn line_count(passage: Passage) -> Int { passage_text(passage, 0, :wrapped).count("\n") }

fn number(position: Size) -> Int { position + 1 }

fn choice_text(label: Str, destination: Int, style: Style) -> Text {
  if label.is_empty() { return "Turn to {destination}." }
  direction = "turn to {destination}"
  if style is :unwrapped { return "{label}\t{direction}" }
  rows = wrap(label, label_columns)
  used = unicode.display_width("  * {rows[rows.size - 1]}  {direction}")
  "  * {rows.join("\n    ")} {".".repeat(max(columns - used, 1))} {direction}"
}

fn wrap(paragraph: Str, width: Int) -> List<Text> {
  wrapping.at_spaces(paragraph, F64(width), word => F64(unicode.display_width(word)))
}

fn centered(text: Str, style: Style) -> Text {
  match style {
    :wrapped => unicode.center(text, columns).trim_end()
    :unwrapped => text
  }
}
