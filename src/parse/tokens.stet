// Reads the parts of a story that aren't prose, a word or a sign at a time.
import scan
import unicode
import /src/story { Mistake, Value, Variable }

pub type Tokens { scanner: scan.Scanner, pub readonly line: Int }

// `text` is some or all of a line, and mistakes are reported at that line.
pub fn Tokens.new(text: Str, line: Int) -> Tokens { Tokens { scanner: scan.new(text), line } }

// Yoruba and Igbo letters such as ọ́ need a combining mark, even in normal form.
fn is_in_name(c: Char) -> Bool {
  c is '_' | '-'
    or c.is_digit()
    or unicode.is_letter(c)
    or unicode.category(c) is :nonspacing_mark | :spacing_mark
}

pub fn Tokens.rest(self) -> Str { @scanner.rest }

pub fn Tokens.mistake(self, message: Str) -> Mistake { Mistake { line: @line, message } }

pub fn Tokens.expected(self, wanted: Str) -> Mistake {
  rest = unicode.trim(@scanner.rest)
  @mistake(if rest.is_empty() { "expected {wanted}" } else { "expected {wanted} at '{rest}'" })
}

fn Tokens.skip_spaces(edit self) { _ = @scanner.eat_chars_while(c => c.is_space()) }

// Consumes nothing unless the whole of the next word is `word`.
pub fn Tokens.eat_word(edit self, word: Str) -> Bool {
  @skip_spaces()
  (next, _) = unicode.split_prefix_where(@scanner.rest, is_in_name)
  next == word and @scanner.eat(word)
}

pub fn Tokens.eat_sign(edit self, sign: Str) -> Bool {
  @skip_spaces()
  @scanner.eat(sign)
}

pub fn Tokens.expect_word(edit self, word: Str) {
  if not @eat_word(word) { fail @expected("'{word}'") }
}

pub fn Tokens.expect_sign(edit self, sign: Str) {
  if not @eat_sign(sign) { fail @expected("'{sign}'") }
}

pub fn Tokens.expect_end(edit self) {
  @skip_spaces()
  if not @scanner.is_at_end() { fail @expected("nothing more") }
}

pub fn Tokens.name(edit self, wanted: Str) -> Text {
  @skip_spaces()
  name: Text = @scanner.eat_chars_while(is_in_name)
  if name.is_empty() { fail @expected(wanted) }
  name
}

pub fn Tokens.variable(edit self, variables: [Variable]) -> Size {
  name = @name("a variable")
  variables.find_where(variable => variable.name == name)
    else fail @mistake("there's no variable called '{name}'")
}

pub fn Tokens.value(edit self, variable: Variable) -> Value {
  name = @name("a value")
  position = variable.values.find(name)
    else fail @mistake("'{variable.name}' can't be '{name}', only {variable.values.join(", ")}")

  Value(position)
}
