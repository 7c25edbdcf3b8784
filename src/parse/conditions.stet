// Reads a condition such as `letter and (trust is at least fair or coins is not 0)`.
import /src/story { Condition, Value, Variable }
import ./tokens { Tokens }

// The condition has to take up all of the tokens that are left.
pub fn parse(edit tokens: Tokens, variables: [Variable]) -> Condition {
  condition = parse_or(edit tokens, variables) catch TooDeep(_) {
    fail tokens.mistake("this condition is nested too deeply")
  }

  tokens.expect_end()
  condition
}

fn parse_or(edit tokens: Tokens, variables: [Variable]) -> Condition {
  var parts: List<Condition> = [parse_and(edit tokens, variables)]
  while tokens.eat_word("or") { parts.push(parse_and(edit tokens, variables)) }
  if parts.size == 1 { parts.remove(0) } else { :any_of(parts) }
}

fn parse_and(edit tokens: Tokens, variables: [Variable]) -> Condition {
  var parts: List<Condition> = [parse_term(edit tokens, variables)]
  while tokens.eat_word("and") { parts.push(parse_term(edit tokens, variables)) }
  if parts.size == 1 { parts.remove(0) } else { :all_of(parts) }
}

fn parse_term(edit tokens: Tokens, variables: [Variable]) -> Condition {
  max_depth 200

  if tokens.eat_word("not") { return :opposite(parse_term(edit tokens, variables)) }
  if not tokens.eat_sign("(") { return parse_comparison(edit tokens, variables) }
  inner = parse_or(edit tokens, variables)
  tokens.expect_sign(")")
  inner
}

fn parse_comparison(edit tokens: Tokens, variables: [Variable]) -> Condition {
  position = tokens.variable(variables)
  variable = variables[position]
  if not tokens.eat_word("is") {
    yes = variable.values.find("yes") else fail tokens.expected("'is' after '{variable.name}'")
    return equals(position, Value(yes))
  }

  if tokens.eat_word("not") { return :opposite(equals(position, tokens.value(variable))) }
  if not tokens.eat_word("at") { return equals(position, tokens.value(variable)) }
  if tokens.eat_word("most") { return :between(position, 0, tokens.value(variable)) }
  if not tokens.eat_word("least") { fail tokens.expected("'least' or 'most'") }
  :between(position, tokens.value(variable), u8.max_value())
}

fn equals(variable: Size, value: Value) -> Condition { :between(variable, value, value) }
