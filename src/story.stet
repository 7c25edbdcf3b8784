// A story as its writer gave it, with each name replaced by a position in one of its lists.
import unicode
import ./meaning

// A position in a variable's list of values. It's one byte because every situation holds one for
// each variable.
pub type Value = u8

pub data Variable { name: Text, values: List<Text>, start: Value = 0 }

pub type Condition =
  | between(variable: Size, low: Value, high: Value)
  | opposite(Condition)
  | all_of(List<Condition>)
  | any_of(List<Condition>)

pub const always_true: Condition = :all_of([])

// A part of a scene's text or of a choice's label.
pub type Piece =
  | words(Text)  // A line feed in it ends a paragraph.
  | value_of(variable: Size)
  | first_of(List<Branch>)  // The first branch whose condition holds is shown, if there is one.

pub data Branch { condition: Condition, pieces: List<Piece> }

pub type Change = set(Value) | raise | lower
pub data Effect { line: Int, variable: Size, change: Change, condition: Condition = always_true }

pub data Choice {
  line: Int,
  label: List<Piece>,
  target: Size,
  condition: Condition = always_true,
  effects: List<Effect> = [],
}

// A scene without choices is an ending.
pub data Scene { line: Int, name: Text, text: List<Piece>, choices: List<Choice> = [] }

// Words that are given above the first scene, and have no tags or backslashes to be read.
pub data Phrase { line: Int, text: Text }

// What the book says for itself. A choice without a label begins with `capitalized_turn_to`.
pub data Language { turn_to: Text, capitalized_turn_to: Text, the_end: Text }

pub const english = Language {
  turn_to: "turn to",
  capitalized_turn_to: "Turn to",
  the_end: "THE END",
}

// It starts in its first scene.
pub data Story {
  title: Phrase? = none,
  turn_to: Phrase? = none,
  the_end: Phrase? = none,
  variables: List<Variable>,
  scenes: List<Scene>,
}

pub fn Story.language(self) -> Language {
  // The story's own words are used, and the English stays for any that it doesn't give.
  claim result.turn_to == (@turn_to?.text else "turn to")
  claim result.the_end == (@the_end?.text else "THE END")
  claim if @turn_to is none { result.capitalized_turn_to == "Turn to" }

  var language = english
  if @turn_to is some(phrase) {
    language.turn_to = phrase.text
    language.capitalized_turn_to = capitalized(phrase.text)
  }

  if @the_end is some(phrase) { language.the_end = phrase.text }
  language
}

// Some capitals, such as that of ǰ, take more than one character.
fn capitalized(text: Str) -> Text {
  first = text.chars.first() else return ""
  unicode.upper(text[..first.utf8_size()]) + text[first.utf8_size()..]
}

// Something for the writer to mend, at a line of the story's file.
pub data Mistake { line: Int, message: Text }

// `values` has the current value of each of the story's variables.
pub fn Condition.holds(self, values: [Value]) -> Bool {
  claim result == meaning.is_true(self, values)

  match self {
    :between(variable, low, high) => low <= values[variable] <= high
    :opposite(inner) => not inner.holds(values)
    :all_of(parts) => parts.all(part => part.holds(values))
    :any_of(parts) => parts.any(part => part.holds(values))
  }
}
