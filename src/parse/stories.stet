// Reads a story's file: its title, own words and variables, and then its scenes. README.md shows
// the format.
import unicode
import /src/spacing
import /src/story { Mistake, Phrase, Story }
import /src/typed_numbers
import ./lines { Line }
import ./scenes
import ./variables

const max_turn_to_columns = 20
const max_the_end_columns = 64

pub fn parse(file: [u8]) -> Story {
  source = lines.decode(file)
  (declaration_lines, scene_lines) = lines.cut_before(source, :heading)
  var story = Story { variables: [], scenes: [] }
  for line in declaration_lines {
    if line.kind is not :blank and not line.is_comment() { add_declaration(edit story, line) }
  }

  if scene_lines.is_empty() { fail Mistake { line: 1, message: "the story has no scenes" } }
  story.scenes = scenes.parse(scene_lines, story.variables)
  story
}

fn add_declaration(edit story: Story, line: Line) {
  var tokens = line.tokens()
  if tokens.eat_word("variable") {
    story.variables.push(variables.parse(edit tokens, story.variables))
  } else if line.text.strip_prefix("title:") is some(title) {
    if story.title is not none { fail line.mistake("the story already has a title") }
    phrase = Phrase { line: line.number, text: spacing.tidy(title) }
    typed_numbers.check_title(phrase)
    story.title = phrase
  } else if declares(line, "turn to") {
    story.turn_to = parse_own_words(line, "turn to", story.turn_to, max_turn_to_columns)
  } else if declares(line, "the end") {
    story.the_end = parse_own_words(line, "the end", story.the_end, max_the_end_columns)
  } else {
    fail line.mistake(
      "expected 'title:', 'turn to:', 'the end:', 'variable' or a scene's heading, such as '== market'"
    )
  }
}

// The name's words may have any spaces between them, as those of `only if` may.
fn declares(line: Line, name: Str) -> Bool {
  unicode.words(line.text).join(" ").starts_with("{name}:")
}

// Reads a line such as `turn to: lọ sí`. `earlier` is from any other line of its kind.
fn parse_own_words(line: Line, name: Str, earlier: Phrase?, max_columns: Int) -> Phrase {
  (_, some(typed)) = line.text.cut(':') else panic("the line has a colon")
  if earlier is not none {
    fail line.mistake("the story already has words for '{name}'")
  }

  text = spacing.tidy(typed)
  width = unicode.display_width(text)
  if not (1 <= width <= max_columns) {
    fail line.mistake(
      "the words for '{name}' have to be 1 to {max_columns} columns wide, not {width}"
    )
  }

  Phrase { line: line.number, text }
}
