// Reads a story's scenes. Each has a heading, its prose, and then its choices, each with any
// instructions on the lines below it.
import unicode
import /src/spacing
import /src/story { Choice, Mistake, Scene, Variable, always_true }
import ./declarations
import ./instructions
import ./lines { Line }
import ./prose

// All that a scene can refer to.
data Names { variables: List<Variable>, scenes: Set<Text> }

// A scene that hasn't been parsed yet: its heading's line and name, and the lines below that.
data Section { line: Int, name: Text, body: [Line] }

// `source` has the story's lines from its first heading on.
pub fn parse(source: [Line], declared: [Variable]) -> List<Scene> {
  var sections = List<Section>(), names = Names { variables: declared, scenes: Set() }
  for at, line in source {
    if line.kind is not :heading { continue }
    name = parse_heading(line)
    if not names.scenes.add(name) { fail line.mistake("there's already a scene called '{name}'") }
    (body, _) = lines.cut_before(source[at + 1..], :heading)
    sections.push(Section { line: line.number, name, body })
  }

  sections.map(section => parse_scene(section, names))
}

fn parse_heading(line: Line) -> Text {
  var tokens = line.tokens()
  tokens.expect_sign("==")
  name = tokens.name("the scene's name")
  tokens.expect_end()
  name
}

fn parse_scene(section: Section, names: Names) -> Scene {
  (prose_lines, choice_lines) = lines.cut_before(section.body, :choice)
  for line in prose_lines {
    if line.kind is :other { check_is_prose(line, names) }
  }

  text = prose.parse(prose_lines, names.variables)
  Scene {
    line: section.line,
    name: section.name,
    text,
    choices: parse_choices(choice_lines, names),
  }
}

// An instruction that's out of place would otherwise be printed in the book.
fn check_is_prose(line: Line, names: Names) {
  if line.text.contains("->") { fail line.mistake("a choice has to begin with '* '") }
  likeness = instructions.likeness(line, names.variables)
  if likeness is :whole { fail line.mistake("this belongs below a choice") }
  if declarations.is_variable(line) { fail line.mistake("this belongs above the first scene") }
  if has_bare_arrow(line) {
    fail line.mistake(`write '->' for a choice. To print an arrow, write '\→'`)
  }

  if unicode.words(line.text).any(word => word.starts_with("//")) {
    fail line.mistake(`a comment needs a line of its own. To print the slashes, write '\//'`)
  }

  if likeness is :near {
    fail line.mistake(
      "this looks like an instruction, which has to be spelled right and go below a choice."
        + " To print it, begin the line with a backslash"
    )
  }
}

// A backslash that's escaped itself doesn't escape the arrow after it.
fn has_bare_arrow(line: Line) -> Bool {
  line.text.replace(`\\`, "").replace(`\→`, "").contains("→")
}

// `source` has the scene's lines from its first choice on.
fn parse_choices(source: [Line], names: Names) -> List<Choice> {
  var choices = List<Choice>(), is_below_commented_choice = false
  for line in source {
    match line.kind {
      :choice => {
        choices.push(parse_choice(line, names))
        is_below_commented_choice = false
      }
      :commented_choice => is_below_commented_choice = true
      :other => {
        if is_below_commented_choice { refuse_instruction(line, names) }
        add_instruction(edit choices[choices.size - 1], line, names)
      }
      :blank | :comment => {}
      :heading => panic("a scene ends at the next heading")
    }
  }

  choices
}

fn parse_choice(line: Line, names: Names) -> Choice {
  (before, some(after)) = line.text.cut_text("->")
    else fail line.mistake(`a choice has to end with '-> scene'. To print a star, write '\*'`)

  name = spacing.trim(after)
  target = names.scenes.position(name) else fail line.mistake("there's no scene called '{name}'")
  label = prose.parse_label(spacing.trim(before.trim_prefix("*")), line.number, names.variables)
  Choice { line: line.number, label, target }
}

// Below a commented-out choice, an instruction would otherwise go to the choice above that.
fn refuse_instruction(line: Line, names: Names) {
  if instructions.likeness(line, names.variables) is not :unlike {
    fail line.mistake("this is below a commented-out choice, so it must be commented out too")
  }
}

fn add_instruction(edit choice: Choice, line: Line, names: Names) {
  match instructions.parse(line, names.variables) {
    :effect(effect) => choice.effects.push(effect)
    :only_if(condition) => {
      // Below an effect, it would seem to be about that effect, or to see what it did.
      if choice.condition != always_true or not choice.effects.is_empty() {
        fail line.mistake("'only if' has to come straight after its choice")
      }

      choice.condition = condition
    }
  }
}
