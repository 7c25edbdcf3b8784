// Puts a typed number into a story, at any place and under any condition.
import random
import ./tales { Arm, Check, Part, Tale }
import ./writer { word }

// It misleads a reader with `hinge` in the middle, and is harmless with `innocent` there.
data Wording { before: Text, hinge: Text, innocent: Text, after: Text }

const directions: List<Wording> = [
  Wording { before: " Turn to ", hinge: "12", innocent: "her", after: ". " },
  Wording { before: " Now ", hinge: "turn", innocent: "go", after: " to 12 Broad Street. " },
  Wording { before: " You ", hinge: "TURN", innocent: "return", after: " to page 3. " },
  Wording { before: " Or—turn ", hinge: "to", innocent: "back to", after: " passage 1. " },
  Wording { before: " Turn to\u{a0}", hinge: "7", innocent: "me", after: ". " },
  Wording { before: " Tu\u{ad}rn to \u{200e}", hinge: "12", innocent: "her", after: ". " },
]

const heading = Wording { before: "\n\n— ", hinge: "12", innocent: "So", after: " —\n\n" }

// `line` is that of the scene or the choice that has the number.
pub data Numbered { tale: Tale, line: Int, can_be_seen: Bool }

pub fn with_typed_number(take tale: Tale, seed: Int) -> Numbered {
  var rng = random.new(seed)
  at = rng.below(tale.scenes.size)
  variable = rng.below(tale.variables.size)
  check = Check.compare(variable, :equal, rng.below(tale.variables[variable].values.size))
  var direction = directions[rng.below(directions.size)]
  if tale.turn_to is some(lead) and rng.chance(0.5) {
    direction = Wording { before: " {lead.capital} ", hinge: "12", innocent: "ọjà", after: ". " }
  }

  // Place 0 is the scene's text, and the others are its labels.
  place = rng.between(0, tale.scenes[at].choices.size)
  var gate: Check? = none
  if place == 0 {
    tale.scenes[at].text += parts_of(if rng.chance(0.3) { heading } else { direction }, check)
  } else {
    tale.scenes[at].choices[place - 1].label += parts_of(direction, check)
    gate = tale.scenes[at].choices[place - 1].gate
  }

  can_be_seen = tale.distances().any((state, _) => {
    state.scene == at and tale.allows(gate, state.values) and tale.allows(check, state.values)
  })

  Numbered { line: lines_of_places(tale, at)[place], tale, can_be_seen }
}

fn parts_of(wording: Wording, check: Check) -> List<Part> {
  middle = Part.fork([Arm { check, parts: [word(wording.hinge)] }], [word(wording.innocent)])
  [word(wording.before), middle, word(wording.after)]
}

// The line of the scene's heading, and then those of the choices below it.
fn lines_of_places(tale: Tale, scene: Int) -> List<Int> {
  var found = List<Int>()
  for index, line in tale.source().lines() {
    if line == "== s{scene}" or (not found.is_empty() and line.contains("-> s")) {
      found.push(index + 1)
    }
  }

  found
}
