// Reads a story's scenes. Each has a heading, its prose, and then its choices, each with any rules
// on the lines below it.
import unicode
import /src/spacing
import /src/story { Change, Choice, Condition, Effect, Mistake, Scene, Variable, always_true }
import ./conditions
import ./lines { Line }
import ./prose
import ./tokens { Tokens }
import ./variables

// All that a scene can refer to.
data Names { variables: List<Variable>, scenes: Set<Text> }

// A scene that hasn't been parsed yet: its heading's line and name, and the lines below that.
data Section { line: Int, name: Text, body: [Line] }

type Rule = only_if(Condition) | effect(Effect)

// `source` has the story's lines from its first heading on.
pub fn parse(source: [Line], declared: [Variable]) -> List<Scene> {
  var sections = List<Section>(), names = Names { variables: declared, scenes: Set() }
  for at, line in source {
    if line.kind is not :heading { continue }
    name = parse_heading(line)
    if not names.scenes.add(name) { fail line.mistake("there's already a scene called '{name}'") }
    (body, _) = lines.cut_before(source[at + 1..], :heading)
    sections.push(Section { line: line.number, name, body })
  }

  sections.map(section => parse_scene(section, names))
}

fn parse_heading(line: Line) -> Text {
  var tokens = line.tokens()
  tokens.expect_sign("==")
  name = tokens.name("the scene's name")
  tokens.expect_end()
  name
}

fn parse_scene(section: Section, names: Names) -> Scene {
  (prose_lines, choice_lines) = lines.cut_before(section.body, :choice)
  for line in prose_lines {
    if line.kind is :other { check_is_prose(line, names) }
  }

  text = prose.parse(prose_lines, names.variables)
  Scene {
    line: section.line,
    name: section.name,
    text,
    choices: parse_choices(choice_lines, names),
  }
}

// An instruction that's out of place would otherwise be printed in the book.
fn check_is_prose(line: Line, names: Names) {
  if line.text.contains("->") { fail line.mistake("a choice has to begin with '* '") }
  if is_rule(line, names) { fail line.mistake("this belongs below a choice") }
  if is_declaration(line) { fail line.mistake("this belongs above the first scene") }
  if has_bare_arrow(line) {
    fail line.mistake(`write '->' for a choice. To print an arrow, write '\→'`)
  }

  if unicode.words(line.text).any(word => word.starts_with("//")) {
    fail line.mistake(`a comment needs a line of its own. To print the slashes, write '\//'`)
  }

  if begins_like_a_rule(line, names) {
    fail line.mistake(
      "this looks like an instruction, which has to be spelled right and go below a choice."
        + " To print it, begin the line with a backslash"
    )
  }
}

// A backslash that's escaped itself doesn't escape the arrow after it.
fn has_bare_arrow(line: Line) -> Bool {
  line.text.replace(`\\`, "").replace(`\→`, "").contains("→")
}

fn begins_like_a_rule(line: Line, names: Names) -> Bool {
  var tokens = line.tokens()
  eat_rule_keyword(edit tokens) and names.variables.any(variable => tokens.eat_word(variable.name))
}

fn eat_rule_keyword(edit tokens: Tokens) -> Bool {
  ["set", "raise", "lower"].any(verb => tokens.eat_word(verb))
    or (tokens.eat_word("only") and tokens.eat_word("if"))
}

fn is_rule(line: Line, names: Names) -> Bool {
  _ = parse_rule(line, names) catch Mistake(_) { return false }
  true
}

fn is_declaration(line: Line) -> Bool {
  var tokens = line.tokens()
  tokens.eat_word("variable") and variables.is_declaration(tokens)
}

// `source` has the scene's lines from its first choice on.
fn parse_choices(source: [Line], names: Names) -> List<Choice> {
  var choices = List<Choice>(), is_below_commented_choice = false
  for line in source {
    match line.kind {
      :choice => {
        choices.push(parse_choice(line, names))
        is_below_commented_choice = false
      }
      :commented_choice => is_below_commented_choice = true
      :other => {
        var tokens = line.tokens()
        if is_below_commented_choice and eat_rule_keyword(edit tokens) {
          fail line.mistake("this is below a commented-out choice, so it must be commented out too")
        }

        add_rule(edit choices[choices.size - 1], line, names)
      }
      :blank | :comment => {}
      :heading => panic("a scene ends at the next heading")
    }
  }

  choices
}

fn parse_choice(line: Line, names: Names) -> Choice {
  (before, some(after)) = line.text.cut_text("->")
    else fail line.mistake(`a choice has to end with '-> scene'. To print a star, write '\*'`)

  name = spacing.trim(after)
  target = names.scenes.position(name) else fail line.mistake("there's no scene called '{name}'")
  label = prose.parse_label(spacing.trim(before.trim_prefix("*")), line.number, names.variables)
  Choice { line: line.number, label, target }
}

fn add_rule(edit choice: Choice, line: Line, names: Names) {
  match parse_rule(line, names) {
    :effect(effect) => choice.effects.push(effect)
    :only_if(condition) => {
      // Below an effect, it would seem to be about that effect, or to see what it did.
      if choice.condition != always_true or not choice.effects.is_empty() {
        fail line.mistake("'only if' has to come straight after its choice")
      }

      choice.condition = condition
    }
  }
}

fn parse_rule(line: Line, names: Names) -> Rule {
  var tokens = line.tokens()
  if tokens.eat_word("only") {
    tokens.expect_word("if")
    return :only_if(conditions.parse(edit tokens, names.variables))
  }

  (variable, change) = parse_change(edit tokens, names)
  var effect = Effect { line: line.number, variable, change }
  if tokens.eat_word("if") {
    effect.condition = conditions.parse(edit tokens, names.variables)
  }

  tokens.expect_end()
  :effect(effect)
}

fn parse_change(edit tokens: Tokens, names: Names) -> (Size, Change) {
  if tokens.eat_word("raise") { return (tokens.variable(names.variables), :raise) }
  if tokens.eat_word("lower") { return (tokens.variable(names.variables), :lower) }
  if not tokens.eat_word("set") {
    fail tokens.mistake("expected another choice, 'only if', 'set', 'raise' or 'lower'")
  }

  variable = tokens.variable(names.variables)
  tokens.expect_word("to")
  (variable, :set(tokens.value(names.variables[variable])))
}
