// Decodes a story's file into lines, and tells what kind each is.
import unicode
import /src/spacing
import /src/story { Mistake }
import ./tokens { Tokens }

// `other` is prose, an instruction or a declaration. Which it is depends on where it stands.
pub type Kind = blank | comment | commented_choice | heading | choice | other

// A line of the story's file, without the spaces at its ends. Any invisible characters at its start
// are kept apart, so that they can't hide what kind of line it is. Only prose prints them.
pub data Line { number: Int, kind: Kind, invisible_start: Text, text: Text }

pub fn Line.is_comment(self) -> Bool { @kind is :comment | :commented_choice }
pub fn Line.tokens(self) -> Tokens { Tokens(@text, @number) }
pub fn Line.mistake(self, message: Str) -> Mistake { Mistake { line: @number, message } }

pub fn decode(file: [u8]) -> List<Line> {
  var lines = List<Line>()
  for index, typed in split(file) {
    whole = normalized(typed)
    (invisible_start, text) = unicode.split_prefix_where(whole, spacing.is_invisible)
    line = Line { number: index + 1, kind: kind_of(text), invisible_start, text }
    if not line.is_comment() and line.text.chars.any(c => unicode.category(c) is :control) {
      fail line.mistake("this line has a control character, which can't be printed")
    }

    lines.push(line)
  }

  lines
}

// The lines above the first of this kind, and the rest.
pub fn cut_before(lines: [Line], kind: Kind) -> ([Line], [Line]) {
  at = lines.find_where(line => line.kind == kind) else lines.size
  (lines[..at], lines[at..])
}

// A line ends wherever an editor would show a new one, as at a word processor's soft return.
fn split(file: [u8]) -> List<Text> {
  var lines = List<Text>()
  for bytes in file.replace("\r\n", "\n").replace("\r", "\n").split('\n') {
    text = bytes.utf8() else fail Mistake { line: lines.size + 1, message: "this line isn't UTF-8" }
    for line in unicode.split_where(text, is_other_line_break) { lines.push(line) }
  }

  lines
}

fn is_other_line_break(c: Char) -> Bool {
  c is '\u{b}' | '\u{c}' | '\u{85}' | '\u{2028}' | '\u{2029}'
}

// Keyboards differ in how they encode a letter such as ẹ, and pasted text can have spaces with no
// width. After this, names and sentences that look the same are equal.
fn normalized(line: Str) -> Text {
  plain = line.replace("\u{200b}", "").replace("\u{2060}", "").replace("\u{feff}", "")
  unicode.nfc(spacing.trim(plain).replace("\t", " "))
}

fn kind_of(text: Str) -> Kind {
  if text.is_empty() { return :blank }
  if text.strip_prefix("//") is some(comment) {
    return if is_commented_choice(comment) { :commented_choice } else { :comment }
  }

  if text.starts_with("==") { :heading } else if is_choice(text) { :choice } else { :other }
}

fn is_choice(text: Str) -> Bool {
  rest = text.strip_prefix("*") else return text.starts_with("->")
  rest.chars.first() is some(next) and next.is_space()
}

// `comment` is what follows the slashes. Unlike a choice, it needs no space after its star.
fn is_commented_choice(comment: Str) -> Bool {
  (_, seen) = unicode.split_prefix_where(comment, spacing.is_invisible)
  seen.starts_with("*") or seen.starts_with("->")
}
