// Reads the lines above a story's first scene: its title, its own words and its variables.
import unicode
import /src/spacing
import /src/story { Mistake, Phrase, Story }
import /src/typed_numbers
import ./lines { Line }
import ./variables

const max_turn_to_columns = 20
const max_the_end_columns = 64

// The story that it returns has no scenes yet.
pub fn parse(source: [Line]) -> Story {
  var story = Story { variables: [], scenes: [] }
  for line in source {
    if line.kind is not :blank and not line.is_comment() { add_declaration(edit story, line) }
  }

  story
}

// Whether the line would declare a variable, if it stood above the first scene.
pub fn is_variable(line: Line) -> Bool {
  var tokens = line.tokens()
  tokens.eat_word("variable") and variables.is_declaration(tokens)
}

fn add_declaration(edit story: Story, line: Line) {
  var tokens = line.tokens()
  if tokens.eat_word("variable") {
    story.variables.push(variables.parse(edit tokens, story.variables))
  } else if phrase_after("title", line) is some(title) {
    if story.title is not none { fail line.mistake("the story already has a title") }
    typed_numbers.check_title(title)
    story.title = title
  } else if phrase_after("turn to", line) is some(words) {
    set_own_words(edit story.turn_to, words, "turn to", max_turn_to_columns)
  } else if phrase_after("the end", line) is some(words) {
    set_own_words(edit story.the_end, words, "the end", max_the_end_columns)
  } else {
    fail line.mistake(
      "expected 'title:', 'turn to:', 'the end:', 'variable' or a scene's heading, such as '== market'"
    )
  }
}

// Reads a line such as `turn to: lọ sí`, if it begins with this name. Any spaces may come between
// the name's words, as between those of `only if`, but none may come before the colon.
fn phrase_after(name: Str, line: Line) -> Phrase? {
  (opening, some(typed)) = line.text.cut(':') else return none
  if unicode.words("{opening}:").join(" ") != "{name}:" { return none }
  Phrase { line: line.number, text: spacing.tidy(typed) }
}

fn set_own_words(edit given: Phrase?, words: Phrase, name: Str, max_columns: Int) {
  if given is not none {
    fail Mistake { line: words.line, message: "the story already has words for '{name}'" }
  }

  width = unicode.display_width(words.text)
  if not (1 <= width <= max_columns) {
    message = "the words for '{name}' have to be 1 to {max_columns} columns wide, not {width}"
    fail Mistake { line: words.line, message }
  }

  given = words
}
