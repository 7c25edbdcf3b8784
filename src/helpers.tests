// What the tests of several modules share.
import ./book { Passage }
import ./play { Wording }
import ./story { Mistake }

// The line and the message of the mistake that `attempt` finds in the source, or else "accepted".
pub fn complaint<S, T, E>(attempt: fn(S) -> T fails Mistake | E, source: S) -> Text {
  _ = attempt(source) catch Mistake(mistake) { return "{mistake.line}: {mistake.message}" }
  "accepted"
}

// Without `labels`, each choice says "Go".
pub fn passage_of(text: Str, targets: List<Size> = [], labels: List<Text>? = none) -> Passage {
  wording = Wording { text, labels: labels else targets.map(_ => "Go") }
  Passage { wording: Frozen.of(wording), targets }
}
