// Reads a declaration such as `variable trust: low, fair, high (starts at fair)`.
import /src/story { Variable }
import ./tokens { Tokens }

const max_values = 256  // This many fit in a story.Value.

// As names, these would give a condition or a tag two meanings.
const reserved_for_variables: List<Text> = ["if", "else", "end", "not"]
const reserved_for_values: List<Text> = ["not", "at"]

// The word `variable` has been read already.
pub fn parse(edit tokens: Tokens, earlier: [Variable]) -> Variable {
  name = tokens.name("the variable's name")
  if reserved_for_variables.has(name) { fail tokens.mistake("a variable can't be called '{name}'") }
  if earlier.any(other => other.name == name) {
    fail tokens.mistake("there's already a variable called '{name}'")
  }

  tokens.expect_sign(":")
  var variable = Variable { name, values: parse_values(edit tokens) }
  if tokens.eat_sign("(") {
    tokens.expect_word("starts")
    tokens.expect_word("at")
    variable.start = tokens.value(variable)
    tokens.expect_sign(")")
  }

  tokens.expect_end()
  variable
}

fn parse_values(edit tokens: Tokens) -> List<Text> {
  var values = List<Text>()
  while values.is_empty() or tokens.eat_sign(",") {
    value = tokens.name("a value")
    if reserved_for_values.has(value) { fail tokens.mistake("a value can't be called '{value}'") }
    if values.has(value) { fail tokens.mistake("'{value}' is listed twice") }
    if values.size == max_values {
      fail tokens.mistake("there can be {max_values} values at most")
    }

    values.push(value)
  }

  // Values compare by their place in the list, so with `2, 1, 0`, `at least 1` would include 0.
  if not values.filter_map(value => value.to_int()).is_sorted() {
    fail tokens.mistake("list numbers from the lowest to the highest")
  }

  values
}
