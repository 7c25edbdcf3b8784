// Writes random stories, compiles and prints them, and reads the printed text as a person would,
// beside a model that plays the story itself. The model calls none of the program's code.
import random { Rng }
import ./layout
import ./parse/stories

// There are three variables, v0 to v2, and each can be 0, 1 or 2.
data Check { variable: Int, relation: Relation, value: Int }

table Relation | words: Str {
  equal        | "is"
  unequal      | "is not"
  at_least     | "is at least"
  at_most      | "is at most"
}

type Action = set(Int) | raise | lower
data ModelChoice { label: Text, gate: Check?, variable: Int, action: Action, target: Int }
data ModelScene { word: Text, aside: Check?, choices: List<ModelChoice> }
data State { scene: Int, values: [Int; 3] }
data Page { lines: List<Text>, numbers: List<Int> }

fn random_check(edit rng: Rng) -> Check? {
  if rng.chance(0.6) { return none }
  Check { variable: rng.below(3), relation: Relation.all[rng.below(4)], value: rng.below(3) }
}

// There are few words, so that different scenes often look alike.
fn random_scene(edit rng: Rng, scene_count: Int) -> ModelScene {
  choice_count = if rng.chance(0.1) { 0 } else { rng.between(1, 3) }
  var choices = List.filled_by(choice_count, _ => ModelChoice {
    label: if rng.chance(0.8) { "Go" } else { "Stay" },
    gate: random_check(edit rng),
    variable: rng.below(3),
    action: [Action.raise, Action.lower, Action.set(rng.below(3))][rng.below(3)],
    target: rng.below(scene_count),
  })

  // A story that strands its reader is refused, so one choice is always on offer.
  if not choices.is_empty() { choices[rng.below(choices.size)].gate = none }
  word: Text = if rng.chance(0.8) { "Rain" } else { "Sun" }
  ModelScene { word, aside: random_check(edit rng), choices }
}

fn Check.source(self) -> Text { "v{@variable} {@relation.words} {@value}" }

fn source_of(scenes: [ModelScene]) -> Text {
  var source = List.filled_by(3, n => "variable v{n}: 0, 1, 2\n").join("")
  for n, scene in scenes {
    source.add("== s{n}\n{scene.word}\n")
    if scene.aside is some(check) { source.add("\{if {check.source()}}again\{end}\n") }
    for choice in scene.choices {
      source.add("* {choice.label} -> s{choice.target}\n")
      if choice.gate is some(check) { source.add("only if {check.source()}\n") }
      name = "v{choice.variable}"
      source.add(match choice.action {
        :set(value) => "set {name} to {value}\n"
        :raise => "raise {name} if {name} is not 2\n"
        :lower => "lower {name} if {name} is not 0\n"
      })
    }
  }

  source
}

fn Check.passes(self, state: State) -> Bool {
  match @relation {
    :equal => state.values[@variable] == @value
    :unequal => state.values[@variable] != @value
    :at_least => state.values[@variable] >= @value
    :at_most => state.values[@variable] <= @value
  }
}

// The lines that a reader sees, and where each choice leads.
fn play_model(scenes: [ModelScene], state: State) -> (List<Text>, List<State>) {
  scene = scenes[state.scene]
  var lines: List<Text> = [scene.word], next = List<State>()
  if scene.aside is some(check) and check.passes(state) { lines[0].add(" again") }
  for choice in scene.choices {
    if choice.gate is some(check) and not check.passes(state) { continue }
    var values = state.values
    values[choice.variable] = match choice.action {
      :set(value) => value
      :raise => min(values[choice.variable] + 1, 2)
      :lower => max(values[choice.variable] - 1, 0)
    }

    lines.push(choice.label)
    next.push(State { scene: choice.target, values })
  }

  (lines, next)
}

fn read_pages(printed: Str) -> Map<Int, Page> {
  var pages = Map<Int, Page>()
  for raw in printed.lines() {
    line = raw.trim()
    if line == "— {pages.size + 1} —" {
      pages.put(pages.size + 1, Page { lines: [], numbers: [] })
    } else if line != "" and line != "THE END" {
      (words, number) = line.cut_text("turn to ")
      edit page = pages[pages.size]
      page.lines.push(words.trim_chars(decoration))
      if number is some(digits) {
        page.numbers.push(digits.to_int() else panic("not a number"))
      }
    }
  }

  pages
}

const decoration = ascii_set("* .\t")

// Reads the story and the book side by side, along every choice. Returns each pair of places.
fn read_together(scenes: [ModelScene], pages: Map<Int, Page>) -> Set<(State, Int)> {
  var visited = Set<(State, Int)>()
  var waiting: List<(State, Int)> = [(State { scene: 0, values: [0, 0, 0] }, 1)]
  while waiting.pop() is some((state, number)) {
    if not visited.add((state, number)) { continue }
    (lines, next) = play_model(scenes, state)
    expect pages.has(number)
    expect pages[number].lines == lines and pages[number].numbers.size == next.size
    for pick, after in next { waiting.push((after, pages[number].numbers[pick])) }
  }

  visited
}

// Starts with all pairs that look the same, and drops those whose choices lead to a dropped pair.
fn alike_pairs(pages: Map<Int, Page>) -> Set<(Int, Int)> {
  var pairs = Set<(Int, Int)>()
  for a, first in pages {
    for b, second in pages {
      if first.lines == second.lines { pairs.add((a, b)) }
    }
  }

  loop {
    left = pairs.filter(((a, b)) => {
      every pick, number in pages[a].numbers { pairs.has((number, pages[b].numbers[pick])) }
    })

    if left.size == pairs.size { return pairs }
    pairs = left
  }
}

test "the printed book reads as the story does, and has no passage to spare" {
  var stories_with_copies = 0, stories_with_merges = 0
  for seed in 0..300 {
    var rng = random.new(seed)
    scene_count = rng.between(1, 8)
    scenes = List.filled_by(scene_count, _ => random_scene(edit rng, scene_count))
    passages = compile(stories.parse(source_of(scenes)), 1000, seed).book.passages
    style: layout.Style = if seed % 2 == 0 { :wrapped } else { :unwrapped }
    printed = List.filled_by(passages.size, n => layout.passage_text(passages[n], n, style))
    pages = read_pages(printed.join(""))

    visited = read_together(scenes, pages)
    expect Set.of(visited.map(pair => pair.1)) == Set.of(pages.keys())
    expect alike_pairs(pages).all(((a, b)) => a == b)
    if pages.size > scene_count { stories_with_copies += 1 }
    if pages.size < visited.size { stories_with_merges += 1 }
  }

  expect stories_with_copies > 75 and stories_with_merges > 150
}
