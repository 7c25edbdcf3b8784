// Reads a declaration such as `variable trust: low, fair, high (starts at fair)`.
import /src/story { Mistake, Variable }
import ./tokens { Tokens }

const max_values = 256  // This many fit in a story.Value.
const digits = ascii_set("0123456789")

// As names, these would give a condition or a tag two meanings.
const reserved_for_variables: List<Text> = ["if", "else", "end", "not"]
const reserved_for_values: List<Text> = ["not", "at"]

// The word `variable` has been read already.
pub fn parse(edit tokens: Tokens, earlier: [Variable]) -> Variable {
  name = parse_name(edit tokens, earlier)
  (list, _) = tokens.rest().cut('(')
  if has_comma_in_amount(list) {
    fail tokens.mistake(
      "a comma would split this amount in two. Write 1500 for 1,500, or put a space after the comma"
    )
  }

  parse_after_name(edit tokens, name)
}

// Whether it has the form of a declaration. A comma in an amount doesn't make it prose.
pub fn is_declaration(take tokens: Tokens) -> Bool {
  {
    name = parse_name(edit tokens, [])
    _ = parse_after_name(edit tokens, name)
  } catch Mistake(_) {
    return false
  }

  true
}

// Reads the colon too.
fn parse_name(edit tokens: Tokens, earlier: [Variable]) -> Text {
  name = tokens.name("the variable's name")
  if reserved_for_variables.has(name) { fail tokens.mistake("a variable can't be called '{name}'") }
  if earlier.any(other => other.name == name) {
    fail tokens.mistake("there's already a variable called '{name}'")
  }

  tokens.expect_sign(":")
  name
}

fn has_comma_in_amount(list: Str) -> Bool {
  parts = list.split(',').list()
  for at in 1..parts.size {
    if parts[at - 1].bytes.last()?.is_digit() == true and parts[at].skip(0, digits) == 3 {
      return true
    }
  }

  false
}

fn parse_after_name(edit tokens: Tokens, name: Str) -> Variable {
  var variable = Variable { name, values: parse_values(edit tokens) }
  if tokens.eat_sign("(") {
    tokens.expect_word("starts")
    tokens.expect_word("at")
    variable.start = tokens.value(variable)
    tokens.expect_sign(")")
  }

  tokens.expect_end()
  variable
}

fn parse_values(edit tokens: Tokens) -> List<Text> {
  var values = List<Text>()
  while values.is_empty() or tokens.eat_sign(",") {
    value = tokens.name("a value")
    if reserved_for_values.has(value) { fail tokens.mistake("a value can't be called '{value}'") }
    if values.has(value) { fail tokens.mistake("'{value}' is listed twice") }
    if values.size == max_values {
      fail tokens.mistake("there can be {max_values} values at most")
    }

    values.push(value)
  }

  // Values compare by their place in the list, so with `2, 1, 0`, `at least 1` would include 0.
  if not values.filter_map(value => value.to_int()).is_sorted() {
    fail tokens.mistake("list numbers from the lowest to the highest")
  }

  values
}
