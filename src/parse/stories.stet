// Reads a story's file: its title, own words and variables, and then its scenes. README.md shows
// the format.
import unicode
import /src/spacing
import /src/story { Mistake, Phrase, Scene, Story }
import /src/typed_numbers
import ./prose { Line }
import ./scenes { Names }
import ./variables

const max_turn_to_columns = 20
const max_the_end_columns = 64

// A scene that hasn't been parsed yet. The heading's text is its name.
type Section { heading: Line, lines: List<Line> = [] }

pub fn parse(file: [u8]) -> Story {
  var story = Story { variables: [], scenes: [] }, sections = List<Section>()
  var scene_names = Set<Text>()
  for line in read_lines(file) {
    if line.text.starts_with("==") {
      name = parse_heading(line)
      if not scene_names.add(name) { fail line.mistake("there's already a scene called '{name}'") }
      sections.push(Section { heading: Line { number: line.number, text: name } })
    } else if edit sections.last() is some(section) {
      section.lines.push(line)
    } else if not line.text.is_empty() {
      add_declaration(edit story, line)
    }
  }

  if sections.is_empty() { fail Mistake { line: 1, message: "the story has no scenes" } }
  names = Names { variables: story.variables, scenes: scene_names }
  story.scenes = sections.map(section => scenes.parse(section.heading, section.lines, names))
  story
}

// Leaves out comments.
fn read_lines(file: [u8]) -> List<Line> {
  var lines = List<Line>(), follows_commented_choice = false
  for index, typed in split_lines(file) {
    whole = normalized(typed)
    (invisible_start, text) = unicode.split_prefix_where(whole, spacing.is_invisible)
    line = Line { number: index + 1, text, invisible_start, follows_commented_choice }
    if line.text.strip_prefix("//") is some(comment) {
      if is_commented_choice(comment) { follows_commented_choice = true }
      continue
    }

    if line.text.chars.any(c => unicode.category(c) is :control) {
      fail line.mistake("this line has a control character, which can't be printed")
    }

    if not line.text.is_empty() { follows_commented_choice = false }
    lines.push(line)
  }

  lines
}

// `comment` is what follows the slashes.
fn is_commented_choice(comment: Str) -> Bool {
  (_, seen) = unicode.split_prefix_where(comment, spacing.is_invisible)
  seen.starts_with("*") or seen.starts_with("->")
}

// Keyboards differ in how they encode a letter such as ẹ, and pasted text can have spaces with no
// width. After this, names and sentences that look the same are equal.
fn normalized(line: Str) -> Text {
  plain = line.replace("\u{200b}", "").replace("\u{2060}", "").replace("\u{feff}", "")
  unicode.nfc(spacing.trim(plain).replace("\t", " "))
}

// A line ends wherever an editor would show a new one, as at a word processor's soft return.
fn split_lines(file: [u8]) -> List<Text> {
  var lines = List<Text>()
  for bytes in file.replace("\r\n", "\n").replace("\r", "\n").split('\n') {
    text = bytes.utf8() else fail Mistake { line: lines.size + 1, message: "this line isn't UTF-8" }
    for line in unicode.split_where(text, is_other_line_break) { lines.push(line) }
  }

  lines
}

fn is_other_line_break(c: Char) -> Bool {
  c is '\u{b}' | '\u{c}' | '\u{85}' | '\u{2028}' | '\u{2029}'
}

fn parse_heading(line: Line) -> Text {
  var tokens = line.tokens()
  tokens.expect_sign("==")
  name = tokens.name("the scene's name")
  tokens.expect_end()
  name
}

fn add_declaration(edit story: Story, line: Line) {
  var tokens = line.tokens()
  if tokens.eat_word("variable") {
    story.variables.push(variables.parse(edit tokens, story.variables))
  } else if line.text.strip_prefix("title:") is some(title) {
    if story.title is not none { fail line.mistake("the story already has a title") }
    phrase = Phrase { line: line.number, text: spacing.tidy(title) }
    typed_numbers.check_title(phrase)
    story.title = phrase
  } else if declares(line, "turn to") {
    story.turn_to = parse_own_words(line, "turn to", story.turn_to, max_turn_to_columns)
  } else if declares(line, "the end") {
    story.the_end = parse_own_words(line, "the end", story.the_end, max_the_end_columns)
  } else {
    fail line.mistake(
      "expected 'title:', 'turn to:', 'the end:', 'variable' or a scene's heading, such as '== market'"
    )
  }
}

// The name's words may have any spaces between them, as those of `only if` may.
fn declares(line: Line, name: Str) -> Bool {
  unicode.words(line.text).join(" ").starts_with("{name}:")
}

// Reads a line such as `turn to: lọ sí`. `earlier` is from any other line of its kind.
fn parse_own_words(line: Line, name: Str, earlier: Phrase?, max_columns: Int) -> Phrase {
  (_, some(typed)) = line.text.cut(':') else panic("the line has a colon")
  if earlier is not none {
    fail line.mistake("the story already has words for '{name}'")
  }

  text = spacing.tidy(typed)
  width = unicode.display_width(text)
  if not (1 <= width <= max_columns) {
    fail line.mistake(
      "the words for '{name}' have to be 1 to {max_columns} columns wide, not {width}"
    )
  }

  Phrase { line: line.number, text }
}
