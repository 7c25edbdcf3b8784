import ./model/tales { State }
import ./model/writer
import ./parse/stories
import ./story { Branch, Condition, Scene, Variable, always_true }

const is_high: Condition = :between(0, 2, 2)

// A story with one scene, and one variable that starts in the middle of its three values.
fn market(text: List<Piece>, choices: List<Choice>) -> Story {
  Story {
    variables: [Variable { name: "trust", values: ["low", "fair", "high"], start: 1 }],
    scenes: [Scene { line: 1, name: "market", text, choices }],
  }
}

fn with_trust(value: Value) -> Situation { Situation { scene: 0, values: [value] } }
fn choice_of(label: Str) -> Choice { Choice { line: 2, label: [:words(label)], target: 0 } }

expect opening(market([], [])) == with_trust(1)

test "only the first branch that holds is shown" {
  branches: List<Branch> = [
    Branch { condition: is_high, pieces: [:words("She smiles.")] },
    Branch { condition: always_true, pieces: [:words("Her trust is "), :value_of(0)] },
  ]

  story = market([:first_of(branches)], [])
  expect view(story, with_trust(2)).wording.text == "She smiles."
  expect view(story, with_trust(0)).wording.text == "Her trust is low"
}

test "a choice is only offered when its condition holds" {
  story = market([], [Choice { ..choice_of("Ask"), condition: is_high }, choice_of("Wait")])
  expect view(story, with_trust(1)).wording.labels == ["Wait"]
  expect view(story, with_trust(2)).wording.labels == ["Ask", "Wait"]
}

test "an effect's condition sees the effects before it" {
  effects: List<Effect> = [
    Effect { line: 3, variable: 0, change: :raise },
    Effect { line: 4, variable: 0, change: :set(0), condition: is_high },
  ]

  story = market([], [Choice { ..choice_of("Flatter"), effects }])
  expect view(story, with_trust(0)).next == [with_trust(1)]
  expect view(story, with_trust(1)).next == [with_trust(0)]
}

test "a variable can't go past either end" {
  story = market([], [])
  expect changed(story, Effect { line: 3, variable: 0, change: :lower }, 1) == 0
  expect changed(story, Effect { line: 3, variable: 0, change: :lower }, 0) fails Mistake {
    line: 3,
    message: "can't lower 'trust', which is already 'low'",
  }

  expect changed(story, Effect { line: 3, variable: 0, change: :raise }, 2) fails Mistake {
    line: 3,
    message: "can't raise 'trust', which is already 'high'",
  }
}

test "a reader is never stranded, or asked to make a choice that has no words" {
  expect view(
    market([], [Choice { ..choice_of("Ask"), condition: is_high }]),
    with_trust(0),
  ) fails Mistake { line: 1, message: "none of the choices in 'market' is on offer" }
  expect view(market([], [choice_of(""), choice_of("Wait")]), with_trust(0)) fails Mistake {
    line: 1,
    ..,
  }

  expect view(market([], [choice_of("")]), with_trust(0)).wording.labels == [""]
}

test "nothing that can't be seen makes a choice or a paragraph by itself" {
  for code in 0x80..0xf0000 {
    c = Char.of(u32(code)) else continue
    if not c.is_space() and not unicode.is_default_ignorable(c) { continue }
    blank = "{c} {c}{c}"
    expect view(market([], [choice_of(blank), choice_of("Wait")]), with_trust(0)) fails Mistake {
      line: 1,
      ..,
    }

    expect view(market([:words("A\n{blank}\nB")], []), with_trust(0)).wording.text == "A\nB"
  }
}

fn situation_of(state: State) -> Situation {
  Situation { scene: state.scene, values: state.values.map(value => Value(value)) }
}

test "random stories are parsed and played as a plain model plays them" {
  var complaints = Set<Text>()
  for seed in 0..300 {
    tale = writer.random_tale(seed)
    story = stories.parse(tale.source())
    expect opening(story) == situation_of(tale.start())
    for state, _ in tale.distances() {
      shown = view(story, situation_of(state)) catch Mistake(mistake) {
        expect tale.play(state) is none
        complaints.add(mistake.message)
        continue
      }

      turn = tale.play(state) else panic("story {seed} has a mistake that wasn't noticed")
      expect shown.wording.text == turn.sight.paragraphs.join("\n")
      expect shown.wording.labels == turn.sight.labels
      expect shown.next == turn.next.map(situation_of)
    }
  }

  for kind in ["can't raise", "can't lower", "is on offer", "has no words"] {
    expect complaints.any(message => message.contains(kind))
  }
}
