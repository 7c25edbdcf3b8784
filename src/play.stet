// Works out what a reader sees in one situation, and where each choice leads.
import unicode
import ./meaning
import ./story { Choice, Effect, Mistake, Piece, Story, Value }
import ./spacing

// All that the story remembers as the reader enters a scene.
pub data Situation { scene: Size, values: List<Value> }

// All that the reader sees at once. The text has a line for each paragraph, and there's a label for
// each choice on offer.
pub data Wording { text: Text, labels: List<Text> }

// Each label has the situation that it leads to.
pub data View { wording: Wording, next: List<Situation> }

pub fn opening(story: Story) -> Situation {
  Situation { scene: 0, values: story.variables.map(variable => variable.start) }
}

pub fn view(story: Story, situation: Situation) -> View {
  claim if succeeds { result.next.size == result.wording.labels.size }
  claim fails == meaning.has_mistake(story, situation)
  claim if succeeds { meaning.is_shown(result.wording, story, situation) }
  claim if succeeds {
    every pick, choice in meaning.offered(story, situation) {
      meaning.outcome(story, choice, situation) == result.next.get(pick)
    }
  }

  scene = story.scenes[situation.scene]
  var labels = List<Text>(), next = List<Situation>()
  for done, choice in scene.choices {
    spec so_far =
      scene.choices[..done].filter(each => meaning.is_true(each.condition, situation.values))

    invariant labels.size == next.size == so_far.size
    invariant every pick, each in so_far {
      labels[pick].bytes == meaning.text_of(story, each.label, situation.values)
        and meaning.outcome(story, each, situation) == next[pick]
    }

    if not choice.condition.holds(situation.values) { continue }
    labels.push(render(story, choice.label, situation.values))
    next.push(choose(story, choice, situation.values))
  }

  if labels.is_empty() and not scene.choices.is_empty() {
    fail Mistake { line: scene.line, message: "none of the choices in '{scene.name}' is on offer" }
  }

  if labels.size > 1 and labels.any(label => label.is_empty()) {
    message = "'{scene.name}' offers a choice that has no words beside another choice"
    fail Mistake { line: scene.line, message }
  }

  View { wording: Wording { text: render(story, scene.text, situation.values), labels }, next }
}

// Effects happen in order, and each one's condition sees what the earlier ones did.
fn choose(story: Story, choice: Choice, before: [Value]) -> Situation {
  claim fails == (meaning.values_after(story, choice.effects, before) is none)
  claim if succeeds {
    result.scene == choice.target
      and meaning.values_after(story, choice.effects, before) == result.values
  }

  var values = copy before
  for done, effect in choice.effects {
    invariant meaning.values_after(story, choice.effects[..done], before) == values

    if effect.condition.holds(values) {
      values[effect.variable] = changed(story, effect, values[effect.variable])
    }
  }

  Situation { scene: choice.target, values }
}

// Going past either end is a mistake, since stopping there would let a reader spend a coin that she
// doesn't have.
fn changed(story: Story, effect: Effect, value: Value) -> Value {
  variable = story.variables[effect.variable]
  match effect.change {
    :set(new_value) => new_value
    :raise if value < variable.values.size - 1 => value + 1
    :lower if value > 0 => value - 1
    :raise | :lower => {
      verb = if effect.change is :raise { "raise" } else { "lower" }
      message = "can't {verb} '{variable.name}', which is already '{variable.values[value]}'"
      fail Mistake { line: effect.line, message }
    }
  }
}

fn render(story: Story, pieces: [Piece], values: [Value]) -> Text {
  claim result.bytes == meaning.text_of(story, pieces, values)

  var text = ""
  add_pieces(edit text, story, pieces, values)

  // Each piece is in normal form already, but one may begin with an accent for the one before it.
  unicode.nfc(spacing.tidy(text))
}

fn add_pieces(edit text: Text, story: Story, pieces: [Piece], values: [Value]) {
  claim text.bytes
    == (old text).bytes + pieces.flat_map(piece => meaning.spelled(story, piece, values))

  for piece in pieces {
    match piece {
      :words(words) => text.add(words)
      :value_of(variable) => text.add(story.variables[variable].values[values[variable]])
      :first_of(branches) => {
        if branches.first_where(branch => branch.condition.holds(values)) is some(shown) {
          add_pieces(edit text, story, shown.pieces, values)
        }
      }
    }
  }
}
