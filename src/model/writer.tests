// Makes up stories that use every part of the format. Some have mistakes that only show in play.
import random { Rng }
import ./tales { Action, Arm, Check, Choice, Lead, Part, Phrase, Relation, Scene, Tale, Variable }

const known_variables: List<Variable> = [
  Variable { name: "wet", values: ["no", "yes"] },
  Variable { name: "ẹ̀wà", values: ["yes", "no"] },
  Variable { name: "trust", values: ["low", "fair", "high"] },
  Variable { name: "notes", values: ["-1", "5", "20"] },
]

const long_sentence = "Bọ́lá waits for you under the almond tree with her arms folded, as she said. "
const long_word = "N{"o".repeat(70)}! "

const titles: List<Text> = ["The Toll", "The Toll: {long_sentence.trim()}"]

pub const leads: List<Lead> = [
  Lead { plain: "lọ sí", capital: "Lọ sí" },
  Lead { plain: "ẹ̀ lọ sí ojú ìwé", capital: "Ẹ̀ lọ sí ojú ìwé" },
  Lead { plain: "ƙara zuwa", capital: "Ƙara zuwa" },
  Lead { plain: "abeg waka go dis one", capital: "Abeg waka go dis one" },
  Lead { plain: "次へ", capital: "次へ" },
]

pub const endings: List<Text> = ["Ọ̀RỌ̀ PARÍ", `{ƘARSHE}`, "E don finish{"!".repeat(52)}"]

const label_phrases: List<Phrase> = [
  Phrase { typed: "Sun", shown: "Sun" },
  Phrase { typed: "   ", shown: " " },
  Phrase { typed: "ile\u{323} ", shown: "il\u{1eb9} " },
  Phrase { typed: `\* \{a\} -\> \\.`, shown: `* {a} -> \.` },
  Phrase { typed: " Wait ... turn to her ", shown: " Wait ... turn to her " },
  Phrase { typed: long_sentence, shown: long_sentence },
  Phrase { typed: long_word, shown: long_word },
]

const line_phrases: List<Phrase> = [
  Phrase { typed: "\n\n", shown: "\n" },
  Phrase { typed: "Dusk.\n \n\nNight.", shown: "Dusk.\nNight." },
  Phrase { typed: "one\n  // A comment.\n  line", shown: "one line" },
]

type Writer { rng: Rng, variables: List<Variable>, scene_count: Size }

pub fn random_tale(seed: Int) -> Tale {
  var rng = random.new(seed)
  variable_count = rng.between(1, 3)
  var variables = rng.sample(known_variables, variable_count)
  for edit variable in variables {
    if rng.chance(0.4) { variable.start = rng.below(variable.values.size) }
  }

  title: Text? = if rng.chance(0.5) { titles[seed % titles.size] } else { none }
  scene_count = rng.between(1, 8)
  var writer = Writer { rng, variables, scene_count }
  scenes = List.filled_by(scene_count, _ => writer.scene())
  turn_to: Lead? = if writer.rng.chance(0.4) { leads[seed % leads.size] } else { none }
  the_end: Text? = if writer.rng.chance(0.4) { endings[seed % endings.size] } else { none }
  Tale { title, turn_to, the_end, variables, scenes }
}

pub fn random_tales(count: Size) -> List<Tale> { List.filled_by(count, seed => random_tale(seed)) }

pub fn sound_tales(count: Size) -> List<Tale> {
  var sound = List<Tale>(), seed = 0
  while sound.size < count {
    tale = random_tale(seed)
    if tale.is_sound() { sound.push(tale) }
    seed += 1
  }

  sound
}

pub fn word(text: Str) -> Part { :phrase(Phrase { typed: text, shown: text }) }

// Many texts and labels are one and the same word, so that different scenes often look alike.
fn Writer.scene(edit self) -> Scene {
  var text: List<Part> = [word("Rain")]
  if @rng.chance(0.5) { text = @parts(label_phrases + line_phrases, 2) }
  if @rng.chance(0.1) { return Scene { text, choices: [] } }
  if @rng.chance(0.15) {
    check = @check(2)
    gates: List<Check> = [check, :negated(check)]
    return Scene { text, choices: gates.map(gate => Choice { ..@choice(), label: [], gate }) }
  }

  count = @rng.between(1, 3)
  var choices = List.filled_by(count, _ => @choice())
  if @rng.chance(0.85) { choices[@rng.below(count)].gate = none }
  Scene { text, choices }
}

fn Writer.choice(edit self) -> Choice {
  var label: List<Part> = if @rng.chance(0.97) { [word("Go ")] } else { [] }
  if @rng.chance(0.25) { label.append(@parts(label_phrases, 1)) }
  gate: Check? = if @rng.chance(0.4) { @check(2) } else { none }
  count = @rng.between(0, 3)
  actions = List.filled_by(count, _ => @action())
  Choice { label, gate, actions, target: @rng.below(@scene_count) }
}

fn Writer.action(edit self) -> Action {
  variable = @rng.below(@variables.size)
  last = @variables[variable].values.size - 1
  var check: Check? = if @rng.chance(0.3) { @check(1) } else { none }
  if @rng.chance(0.4) {
    return Action { variable, verb: :set(@rng.between(0, last)), check }
  }

  is_raise = @rng.chance(0.5)
  if @rng.chance(0.97) {
    has_room = Check.compare(variable, :unequal, if is_raise { last } else { 0 })
    check = if check is some(other) { Check.both(other, has_room) } else { has_room }
  }

  Action { variable, verb: if is_raise { :raise } else { :lower }, check }
}

fn Writer.parts(edit self, phrases: [Phrase], depth: Int) -> List<Part> {
  count = @rng.between(0, 3)
  List.filled_by(count, _ => @part(phrases, depth))
}

fn Writer.part(edit self, phrases: [Phrase], depth: Int) -> Part {
  if @rng.chance(0.15) { return :value(@rng.below(@variables.size)) }
  if depth == 0 or @rng.chance(0.6) { return :phrase(phrases[@rng.below(phrases.size)]) }
  count = @rng.between(1, 3)
  arms = List.filled_by(count, _ => Arm { check: @check(2), parts: @parts(phrases, depth - 1) })
  :fork(arms, @parts(phrases, depth - 1))
}

fn Writer.check(edit self, depth: Int) -> Check {
  if depth > 0 and @rng.chance(0.5) {
    return match @rng.below(3) {
      0 => :negated(@check(depth - 1))
      1 => :both(@check(depth - 1), @check(depth - 1))
      else => :either(@check(depth - 1), @check(depth - 1))
    }
  }

  variable = @rng.below(@variables.size)
  if @variables[variable].values.has("yes") and @rng.chance(0.5) { return :flag(variable) }
  :compare(variable, Relation.all[@rng.below(4)], @rng.below(@variables[variable].values.size))
}
