// What a story means: what its reader sees in each situation, and where each choice leads. This is
// the "original story" that a book has to agree with. It's only for claims, and calls none of the
// program's code, so that a slip there can't change both sides of one.
import unicode
import ./book { Route }
import ./play { Situation, Wording }
import ./story { Branch, Choice, Condition, Effect, Piece, Scene, Story, Value }

pub spec fn is_true(condition: Condition, values: [Value]) -> Bool {
  match condition {
    :between(variable, low, high) => values.get(variable) is some(value) and low <= value <= high
    :opposite(inner) => not is_true(inner, values)
    :all_of(parts) => every part in parts { is_true(part, values) }
    :any_of(parts) => any part in parts { is_true(part, values) }
  }
}

// This is none if an effect would take a variable past either end.
pub spec fn values_after(story: Story, effects: [Effect], start: [Value]) -> [Value]? {
  claim if result is some(values) { values.size == start.size }

  effect = effects.last() else return start
  values = try values_after(story, effects[..effects.size - 1], start)
  if not is_true(effect.condition, values) { return values }
  value = try values.get(effect.variable)
  count = (try story.variables.get(effect.variable)).values.size
  match effect.change {
    :set(given) => values.with_item_at(effect.variable, given)
    :raise if value + 1 < min(count, 256) => values.with_item_at(effect.variable, value + 1)
    :lower if value >= 1 => values.with_item_at(effect.variable, value - 1)
    :raise | :lower => none
  }
}

pub spec fn spelled(story: Story, piece: Piece, values: [Value]) -> [u8] {
  match piece {
    :words(words) => words.bytes
    :value_of(variable) => value_name(story, variable, values) else []
    :first_of(branches) => {
      first = branches.find_where(branch => is_true(branch.condition, values)) else return []
      branches[first].pieces.flat_map(inner => spelled(story, inner, values))
    }
  }
}

spec fn value_name(story: Story, variable: Int, values: [Value]) -> [u8]? {
  (try (try story.variables.get(variable)).values.get(try values.get(variable))).bytes
}

// One space between words, and one line feed between the paragraphs that have any.
pub spec fn tidied(paragraphs: [[u8]]) -> [u8] {
  last = paragraphs.last() else return []
  joined(tidied(paragraphs[..paragraphs.size - 1]), '\n', spaced(last.word_list()))
}

pub spec fn spaced(words: [[u8]]) -> [u8] {
  last = words.last() else return []
  joined(spaced(words[..words.size - 1]), ' ', visible(last))
}

// A word without any other kind of space at its ends, or nothing if it would leave no mark.
pub spec fn visible(word: [u8]) -> [u8] {
  // A real word is always a Str, which is what `trim` takes.
  if word.size > Size.max_items() { return word }
  text = word.utf8() else return word
  inner = unicode.trim(text)
  leaves_a_mark = any c in inner.chars.remaining() {
    not c.is_space() and not unicode.is_default_ignorable_spec(Int(c))
  }

  if leaves_a_mark { inner.bytes } else { [] }
}

pub spec fn joined(a: [u8], gap: u8, b: [u8]) -> [u8] {
  if a.size == 0 or b.size == 0 { a + b } else { a + [gap] + b }
}

pub spec fn text_of(story: Story, pieces: [Piece], values: [Value]) -> [u8] {
  unicode.nfc_spec(tidied(pieces.flat_map(piece => spelled(story, piece, values)).parts('\n')))
}

pub spec fn offered(story: Story, situation: Situation) -> [Choice] {
  scene = story.scenes.get(situation.scene) else return []
  scene.choices.filter(choice => is_true(choice.condition, situation.values))
}

pub spec fn outcome(story: Story, choice: Choice, from: Situation) -> Situation? {
  Situation { scene: choice.target, values: try values_after(story, choice.effects, from.values) }
}

pub spec fn is_shown(wording: Wording, story: Story, situation: Situation) -> Bool {
  choices = offered(story, situation)
  story.scenes.get(situation.scene) is some(scene)
    and wording.text.bytes == text_of(story, scene.text, situation.values)
    and wording.labels.size == choices.size
    and every pick, choice in choices {
      wording.labels[pick].bytes == text_of(story, choice.label, situation.values)
    }
}

// The reader is stranded, can't tell what a choice is, or can take a variable past its end.
pub spec fn has_mistake(story: Story, situation: Situation) -> Bool {
  scene = story.scenes.get(situation.scene) else return true
  choices = offered(story, situation)
  (choices.size == 0 and scene.choices.size > 0) or any choice in choices {
    outcome(story, choice, situation) is none
      or (choices.size > 1 and text_of(story, choice.label, situation.values).size == 0)
  }
}

// Where a reader is after making these choices, or none if one of them wasn't on offer.
pub spec fn situation_after(story: Story, picks: [Int]) -> Situation? {
  pick = picks.last()
    else return Situation { scene: 0, values: story.variables.map(variable => variable.start) }
  from = try situation_after(story, picks[..picks.size - 1])
  outcome(story, try offered(story, from).get(pick), from)
}

// Whether this is what that reader then sees. She sees nothing if she can't make those choices.
pub spec fn is_seen_after(seen: Wording?, story: Story, picks: [Int]) -> Bool {
  match situation_after(story, picks) {
    some(situation) => seen is some(wording) and is_shown(wording, story, situation)
    none => seen is none
  }
}

pub spec fn can_reach(story: Story, situation: Situation) -> Bool {
  any route: Route { situation_after(story, route.picks) == situation }
}

pub spec fn is_sound(story: Story) -> Bool {
  every situation: Situation {
    if can_reach(story, situation) { not has_mistake(story, situation) }
  }
}

// Readers can reach no more than `limit` situations that differ in their scene or in a variable
// that's needed there.
pub spec fn is_within(story: Story, limit: Int) -> Bool {
  any listing: Listing {
    listing.situations.size <= limit and lists_all(story, listing.situations)
  }
}

pub spec data Listing { situations: List<Situation> }

pub spec fn lists_all(story: Story, listed: [Situation]) -> Bool {
  every situation: Situation {
    if can_reach(story, situation) { listed.has(remembered(story, situation)) }
  }
}

// The rest says which variables are needed. That's only for the limit: above, what a reader sees is
// worked out with nothing forgotten.

pub spec fn remembered(story: Story, situation: Situation) -> Situation {
  values = range_list(0, situation.values.size).map(variable => {
    if is_needed(story, situation.scene, variable) { situation.values[variable] } else { Value(0) }
  })

  Situation { scene: situation.scene, values }
}

pub spec fn is_needed(story: Story, scene: Size, variable: Int) -> Bool {
  any route: Route { is_read_after(story, scene, variable, route.picks) }
}

// These choices lead from the scene to one that reads the variable, and none of them overwrites it.
// They're positions among the choices as written, whether or not those are on offer.
pub spec fn is_read_after(story: Story, scene: Size, variable: Int, picks: [Int]) -> Bool {
  here = story.scenes.get(scene) else return false
  pick = picks.first() else return reads(here, variable)
  choice = here.choices.get(pick) else return false
  not overwrites(choice.effects, variable)
    and is_read_after(story, choice.target, variable, picks[1..])
}

// One of them is a `set` with no `if`.
pub spec fn overwrites(effects: [Effect], variable: Int) -> Bool {
  any effect in effects {
    effect.variable == variable
      and effect.change is :set(_)
      and effect.condition is :all_of(parts)
      and parts.size == 0
  }
}

pub spec fn reads(scene: Scene, variable: Int) -> Bool {
  (any piece in scene.text { piece_names(piece, variable) })
    or any choice in scene.choices { choice_reads(choice, variable) }
}

pub spec fn choice_reads(choice: Choice, variable: Int) -> Bool {
  (any piece in choice.label { piece_names(piece, variable) })
    or condition_names(choice.condition, variable)
    or any effect in choice.effects { effect_reads(effect, variable) }
}

pub spec fn effect_reads(effect: Effect, variable: Int) -> Bool {
  condition_names(effect.condition, variable)
    or (effect.variable == variable and effect.change is :raise | :lower)
}

pub spec fn piece_names(piece: Piece, variable: Int) -> Bool {
  match piece {
    :words(_) => false
    :value_of(shown) => shown == variable
    :first_of(branches) => any branch in branches {
      condition_names(branch.condition, variable)
        or any inner in branch.pieces { piece_names(inner, variable) }
    }
  }
}

pub spec fn condition_names(condition: Condition, variable: Int) -> Bool {
  match condition {
    :between(tested, _, _) => tested == variable
    :opposite(inner) => condition_names(inner, variable)
    :all_of(parts) | :any_of(parts) => any part in parts { condition_names(part, variable) }
  }
}
