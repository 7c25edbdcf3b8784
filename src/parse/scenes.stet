// Reads one scene: its prose, and then its choices, each with any rules on the lines below it.
import unicode
import /src/spacing
import /src/story { Change, Choice, Condition, Effect, Mistake, Scene, Variable, always_true }
import ./conditions
import ./prose { Line }
import ./tokens { Tokens }
import ./variables

// All that a scene can refer to.
pub data Names { variables: List<Variable>, scenes: Set<Text> }

type Rule = only_if(Condition) | effect(Effect)

// `heading` has the scene's name, and `lines` are those below it.
pub fn parse(heading: Line, lines: [Line], names: Names) -> Scene {
  prose_size = lines.find_where(is_choice) else lines.size
  for line in lines[..prose_size] { check_is_prose(line, names) }
  text = prose.parse(lines[..prose_size], names.variables)
  var choices = List<Choice>()
  for line in lines[prose_size..] {
    if is_choice(line) {
      choices.push(parse_choice(line, names))
    } else if not line.text.is_empty() {
      add_rule(edit choices[choices.size - 1], line, names)
    }
  }

  Scene { line: heading.number, name: heading.text, text, choices }
}

fn is_choice(line: Line) -> Bool {
  rest = line.text.strip_prefix("*") else return line.text.starts_with("->")
  rest.chars.first() is some(next) and next.is_space()
}

// An instruction that's out of place would otherwise be printed in the book.
fn check_is_prose(line: Line, names: Names) {
  if line.text.contains("->") { fail line.mistake("a choice has to begin with '* '") }
  if is_rule(line, names) { fail line.mistake("this belongs below a choice") }
  if is_declaration(line) { fail line.mistake("this belongs above the first scene") }
  if has_bare_arrow(line) {
    fail line.mistake(`write '->' for a choice. To print an arrow, write '\→'`)
  }

  if unicode.words(line.text).any(word => word.starts_with("//")) {
    fail line.mistake(`a comment needs a line of its own. To print the slashes, write '\//'`)
  }

  if begins_like_a_rule(line, names) {
    fail line.mistake(
      "this looks like an instruction, which has to be spelled right and go below a choice."
        + " To print it, begin the line with a backslash"
    )
  }
}

// A backslash that's escaped itself doesn't escape the arrow after it.
fn has_bare_arrow(line: Line) -> Bool {
  line.text.replace(`\\`, "").replace(`\→`, "").contains("→")
}

fn begins_like_a_rule(line: Line, names: Names) -> Bool {
  var tokens = line.tokens()
  eat_rule_keyword(edit tokens) and names.variables.any(variable => tokens.eat_word(variable.name))
}

fn eat_rule_keyword(edit tokens: Tokens) -> Bool {
  ["set", "raise", "lower"].any(verb => tokens.eat_word(verb))
    or (tokens.eat_word("only") and tokens.eat_word("if"))
}

fn is_rule(line: Line, names: Names) -> Bool {
  _ = parse_rule(line, names) catch Mistake(_) { return false }
  true
}

fn is_declaration(line: Line) -> Bool {
  var tokens = line.tokens()
  tokens.eat_word("variable") and variables.is_declaration(tokens)
}

fn parse_choice(line: Line, names: Names) -> Choice {
  (before, some(after)) = line.text.cut_text("->")
    else fail line.mistake(`a choice has to end with '-> scene'. To print a star, write '\*'`)

  name = spacing.trim(after)
  target = names.scenes.position(name) else fail line.mistake("there's no scene called '{name}'")
  label = Line { number: line.number, text: spacing.trim(before.trim_prefix("*")) }
  Choice { line: line.number, label: prose.parse([label], names.variables), target }
}

fn add_rule(edit choice: Choice, line: Line, names: Names) {
  var tokens = line.tokens()
  if line.follows_commented_choice and eat_rule_keyword(edit tokens) {
    fail line.mistake("this is below a commented-out choice, so it must be commented out too")
  }

  match parse_rule(line, names) {
    :effect(effect) => choice.effects.push(effect)
    :only_if(condition) => {
      // Below an effect, it would seem to be about that effect, or to see what it did.
      if choice.condition != always_true or not choice.effects.is_empty() {
        fail line.mistake("'only if' has to come straight after its choice")
      }

      choice.condition = condition
    }
  }
}

fn parse_rule(line: Line, names: Names) -> Rule {
  var tokens = line.tokens()
  if tokens.eat_word("only") {
    tokens.expect_word("if")
    return :only_if(conditions.parse(edit tokens, names.variables))
  }

  (variable, change) = parse_change(edit tokens, names)
  var effect = Effect { line: line.number, variable, change }
  if tokens.eat_word("if") {
    effect.condition = conditions.parse(edit tokens, names.variables)
  }

  tokens.expect_end()
  :effect(effect)
}

fn parse_change(edit tokens: Tokens, names: Names) -> (Size, Change) {
  if tokens.eat_word("raise") { return (tokens.variable(names.variables), :raise) }
  if tokens.eat_word("lower") { return (tokens.variable(names.variables), :lower) }
  if not tokens.eat_word("set") {
    fail tokens.mistake("expected another choice, 'only if', 'set', 'raise' or 'lower'")
  }

  variable = tokens.variable(names.variables)
  tokens.expect_word("to")
  (variable, :set(tokens.value(names.variables[variable])))
}
