// The bytes that a book has to be printed as. Each number is worked out here, apart from the
// code, so that a choice is proved to name the heading of the passage that it leads to. `margin`,
// `title_text`, `wrapped_paragraph` and `dotted_label` are shared with the code, and are only
// tested. So is the capital that a story's own words get in a choice without a label.
part of layout

// Every passage comes once, in order. `passage_text` is proved to give `printed_passage`.
pub spec fn printed_book(
  title: Text?,
  passages: [Passage],
  style: Style,
  language: Language,
) -> [u8] {
  front = if title is some(text) { title_text(text, style).bytes } else { [] }
  front + range_list(0, passages.size)
    .flat_map(position => passage_text(passages[position], position, style, language).bytes)
}

pub spec fn printed_passage(
  passage: Passage,
  position: Size,
  style: Style,
  language: Language,
) -> [u8] {
  heading = "— {position + 1} —"
  ending = if passage.targets.size == 0 {
    margin(language.the_end, style).bytes + language.the_end.bytes + "\n"
  } else {
    []
  }

  margin(heading, style).bytes
    + heading.bytes
    + "\n\n"
    + printed_prose(passage.wording.text, style)
    + printed_choices(passage, passage.wording.labels.size, style, language)
    + ending
    + "\n\n"
}

spec fn printed_prose(prose: Str, style: Style) -> [u8] {
  prose.lines().flat_map(paragraph => match style {
    :wrapped => "{wrapped_paragraph(paragraph)}\n\n".bytes
    :unwrapped => "{paragraph}\n\n".bytes
  })
}

spec fn printed_choices(passage: Passage, count: Int, style: Style, language: Language) -> [u8] {
  decreases count

  label = passage.wording.labels.get(count - 1) else return []
  target = passage.targets.get(count - 1) else return []
  printed_choices(passage, count - 1, style, language)
    + printed_choice(label, target, style, language)
    + "\n"
}

spec fn printed_choice(label: Str, target: Size, style: Style, language: Language) -> [u8] {
  digits = signed_decimal(target + 1)
  if label.size == 0 {
    return language.capitalized_turn_to.bytes + " " + digits + "."
  }

  direction = language.turn_to.bytes + " " + digits
  match style {
    :wrapped => dotted_label(label, language.turn_to, digits.size).bytes + " " + direction
    :unwrapped => label.bytes + "\t" + direction
  }
}
