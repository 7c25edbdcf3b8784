// Reads text with conditional parts, such as `{if letter}You knock.{else}You have {coins}.{end}`.
import scan
import /src/story { Branch, Condition, Mistake, Piece, Variable, always_true }
import ./conditions
import ./lines { Line }
import ./tokens { Tokens }

type Markup = piece(Piece) | open(Condition) | else_if(Condition) | otherwise | end
type Mark { line: Int, markup: Markup }

// Lines run together, and only a blank one ends a paragraph. That's settled here, so that a line
// whose sentence is hidden can't split a paragraph in two.
pub fn parse(lines: [Line], variables: [Variable]) -> List<Piece> {
  var marks = Deque<Mark>()
  for line in lines {
    if line.is_comment() { continue }
    add_marks(edit marks, line.invisible_start + line.text, line.number, variables)
  }

  assemble(marks)
}

pub fn parse_label(label: Str, line: Int, variables: [Variable]) -> List<Piece> {
  var marks = Deque<Mark>()
  add_marks(edit marks, label, line, variables)
  assemble(marks)
}

// Adds the words and tags of one line, and then the gap that its end makes.
fn add_marks(edit marks: Deque<Mark>, typed: Str, line: Int, variables: [Variable]) {
  var scanner = scan.new(typed)
  while not scanner.is_at_end() {
    marks.push_back(Mark { line, markup: next_markup(edit scanner, line, variables) })
  }

  gap: Text = if typed.is_empty() { "\n" } else { " " }
  marks.push_back(Mark { line, markup: :piece(:words(gap)) })
}

// Matches each {if} with its {else} and {end}.
fn assemble(take marks: Deque<Mark>) -> List<Piece> {
  pieces = parse_pieces(edit marks) catch TooDeep(_) {
    fail Mistake { line: marks[0].line, message: "this \{if} is nested too deeply" }
  }

  if marks.first() is some(stray) {
    fail Mistake { line: stray.line, message: "this \{else} or \{end} has no \{if}" }
  }

  pieces
}

const special = ascii_set("\{}\\")

fn next_markup(edit scanner: scan.Scanner, line: Int, variables: [Variable]) -> Markup {
  if scanner.eat("\\") {
    escaped = scanner.next()
      else fail Mistake { line, message: "a line can't end with a backslash" }
    return :piece(:words("{escaped}"))
  }

  if scanner.eat("}") { fail Mistake { line, message: "this } has no \{" } }
  if not scanner.eat("\{") { return :piece(:words(scanner.eat_until_one_of(special))) }
  inside: Text = scanner.eat_until('}')
  if not scanner.eat("}") {
    fail Mistake { line, message: "this \{ has no } on its line" }
  }

  var tokens = Tokens(inside, line)
  markup = parse_tag(edit tokens, variables)
  tokens.expect_end()
  markup
}

fn parse_tag(edit tokens: Tokens, variables: [Variable]) -> Markup {
  if tokens.eat_word("if") { return :open(conditions.parse(edit tokens, variables)) }
  if tokens.eat_word("end") { return :end }
  if not tokens.eat_word("else") { return :piece(:value_of(tokens.variable(variables))) }
  if tokens.eat_word("if") {
    :else_if(conditions.parse(edit tokens, variables))
  } else {
    :otherwise
  }
}

// Stops before the {else} or {end} of an enclosing {if}.
fn parse_pieces(edit marks: Deque<Mark>) -> List<Piece> {
  max_depth 200

  var pieces = List<Piece>()
  while marks.pop_front() is some(mark) {
    match mark.markup {
      :piece(piece) => pieces.push(piece)
      :open(condition) => pieces.push(:first_of(parse_branches(edit marks, mark.line, condition)))
      :else_if(_) | :otherwise | :end => {
        marks.push_front(mark)
        break
      }
    }
  }

  pieces
}

// Reads from just after the {if} on `line` to just after its {end}.
fn parse_branches(edit marks: Deque<Mark>, line: Int, first: Condition) -> List<Branch> {
  var branches: List<Branch> = [Branch { condition: first, pieces: parse_pieces(edit marks) }]
  var has_else = false
  while marks.pop_front() is some(mark) {
    if mark.markup is :end { return branches }
    if has_else {
      fail Mistake { line: mark.line, message: "only \{end} can follow \{else}" }
    }

    has_else = mark.markup is :otherwise
    condition = if mark.markup is :else_if(given) { given } else { always_true }
    branches.push(Branch { condition, pieces: parse_pieces(edit marks) })
  }

  fail Mistake { line, message: "this \{if} has no \{end}" }
}
