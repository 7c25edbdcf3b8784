// Reads an instruction, which is an `only if`, `set`, `raise` or `lower` line below a choice.
import /src/story { Change, Condition, Effect, Mistake, Variable }
import ./conditions
import ./lines { Line }
import ./tokens { Tokens }

pub type Instruction = only_if(Condition) | effect(Effect)

type Keyword = only_if | set | raise | lower

pub fn parse(line: Line, variables: [Variable]) -> Instruction {
  var tokens = line.tokens()
  (variable, change): (Size, Change) = match parse_keyword(edit tokens) {
    :only_if => return :only_if(conditions.parse(edit tokens, variables))
    :set => parse_setting(edit tokens, variables)
    :raise => (tokens.variable(variables), :raise)
    :lower => (tokens.variable(variables), :lower)
  }

  var effect = Effect { line: line.number, variable, change }
  if tokens.eat_word("if") { effect.condition = conditions.parse(edit tokens, variables) }
  tokens.expect_end()
  :effect(effect)
}

fn parse_keyword(edit tokens: Tokens) -> Keyword {
  if tokens.eat_word("set") { return :set }
  if tokens.eat_word("raise") { return :raise }
  if tokens.eat_word("lower") { return :lower }
  if not tokens.eat_word("only") {
    fail tokens.mistake("expected another choice, 'only if', 'set', 'raise' or 'lower'")
  }

  tokens.expect_word("if")
  :only_if
}

// Reads the `wet to yes` of `set wet to yes`.
fn parse_setting(edit tokens: Tokens, variables: [Variable]) -> (Size, Change) {
  variable = tokens.variable(variables)
  tokens.expect_word("to")
  (variable, :set(tokens.value(variables[variable])))
}

// How much of an instruction a line is. One that's `near` has a keyword and then a variable's name.
pub type Likeness = unlike | keyword_only | near | whole

pub fn likeness(line: Line, variables: [Variable]) -> Likeness {
  var tokens = line.tokens()
  _ = parse_keyword(edit tokens) catch Mistake(_) { return :unlike }
  _ = parse(line, variables) catch Mistake(_) {
    has_variable = variables.any(variable => tokens.eat_word(variable.name))
    return if has_variable { :near } else { :keyword_only }
  }

  :whole
}
