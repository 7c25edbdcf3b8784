// A plain model of a story, written from README.md: how it's typed, and how it's played. Nothing in
// this folder calls the program's code, so a slip there can't change both sides of a test.

pub data Variable { name: Text, values: List<Text>, start: Int? = none }

pub table Relation | words: Str {
  equal            | "is"
  unequal          | "is not"
  at_least         | "is at least"
  at_most          | "is at most"
}

pub type Check =
  | flag(variable: Int)
  | compare(variable: Int, relation: Relation, value: Int)
  | negated(Check)
  | both(Check, Check)
  | either(Check, Check)

// What a writer types, and what that shows. A line feed in `shown` ends a paragraph.
pub data Phrase { typed: Text, shown: Text }

pub type Part = phrase(Phrase) | value(variable: Int) | fork(arms: List<Arm>, otherwise: List<Part>)
pub data Arm { check: Check, parts: List<Part> }

pub type Verb = set(Int) | raise | lower
pub data Action { variable: Int, verb: Verb, check: Check? }
pub data Choice { label: List<Part>, gate: Check?, actions: List<Action>, target: Int }
pub data Scene { text: List<Part>, choices: List<Choice> }

// Words for "turn to", as they end a choice with a label and as they begin one without.
pub data Lead { plain: Text, capital: Text }

pub data Tale {
  title: Text?,
  turn_to: Lead?,
  the_end: Text?,
  variables: List<Variable>,
  scenes: List<Scene>,
}

pub data State { scene: Int, values: List<Int> }
pub data Sight { paragraphs: List<Text>, labels: List<Text> }
pub data Turn { sight: Sight, next: List<State> }

pub fn Tale.lead(self) -> Lead { @turn_to else Lead { plain: "turn to", capital: "Turn to" } }

pub fn Tale.source(self) -> Text {
  var source = if @title is some(title) { "title: {title}\n" } else { "" }
  if @the_end is some(words) { source.add("the end: {words}\n") }
  for variable in @variables {
    source.add("variable {variable.name}: {variable.values.join(", ")}")
    if variable.start is some(start) { source.add(" (starts at {variable.values[start]})") }
    source.add("\n")
  }

  if @turn_to is some(lead) { source.add("turn to: {lead.plain}\n") }
  for number, scene in @scenes {
    source.add("== s{number}\n{@parts_source(scene.text)}\n")
    for choice in scene.choices {
      if not choice.label.is_empty() { source.add("* {@parts_source(choice.label)} ") }
      source.add("-> s{choice.target}\n")
      if choice.gate is some(check) { source.add("  only if {@check_source(check)}\n") }
      for action in choice.actions { source.add("  {@action_source(action)}\n") }
    }
  }

  source
}

fn Tale.action_source(self, action: Action) -> Text {
  variable = @variables[action.variable]
  change = match action.verb {
    :set(value) => "set {variable.name} to {variable.values[value]}"
    :raise => "raise {variable.name}"
    :lower => "lower {variable.name}"
  }

  if action.check is some(check) { "{change} if {@check_source(check)}" } else { change }
}

fn Tale.parts_source(self, parts: [Part]) -> Text {
  var source = ""
  for part in parts {
    match part {
      :phrase(phrase) => source.add(phrase.typed)
      :value(variable) => source.add("\{{@variables[variable].name}}")
      :fork(arms, otherwise) => {
        tags = arms.map(arm => "if {@check_source(arm.check)}}{@parts_source(arm.parts)}")
        source.add("\{" + tags.join("\{else "))
        if not otherwise.is_empty() { source.add("\{else}{@parts_source(otherwise)}") }
        source.add("\{end}")
      }
    }
  }

  source
}

// It has parentheses only where they're needed, so the parser has to know what binds tighter.
fn Tale.check_source(self, check: Check) -> Text {
  match check {
    :flag(variable) => @variables[variable].name
    :compare(variable, relation, value) =>
      "{@variables[variable].name} {relation.words} {@variables[variable].values[value]}"
    :negated(inner) => "not {@operand(inner, inner is :both(_, _) | :either(_, _))}"
    :both(a, b) => "{@operand(a, a is :either(_, _))} and {@operand(b, b is :either(_, _))}"
    :either(a, b) => "{@check_source(a)} or {@check_source(b)}"
  }
}

fn Tale.operand(self, check: Check, is_looser: Bool) -> Text {
  if is_looser { "({@check_source(check)})" } else { @check_source(check) }
}

pub fn Tale.start(self) -> State {
  State { scene: 0, values: @variables.map(variable => variable.start else 0) }
}

// This is none if the story has a mistake here.
pub fn Tale.play(self, state: State) -> Turn? {
  scene = @scenes[state.scene]
  var labels = List<Text>(), next = List<State>()
  for choice in scene.choices.filter(choice => @allows(choice.gate, state.values)) {
    labels.push(@paragraphs(choice.label, state.values).join(""))
    next.push(State { scene: choice.target, values: try @after(choice.actions, state.values) })
  }

  if labels.is_empty() and not scene.choices.is_empty() { return none }
  if labels.size > 1 and labels.has("") { return none }
  Turn { sight: Sight { paragraphs: @paragraphs(scene.text, state.values), labels }, next }
}

// Each state that a reader can get to, with the fewest choices that it takes.
pub fn Tale.distances(self) -> Map<State, Int> {
  var distances = Map<State, Int>(), waiting = Deque<(State, Int)>()
  waiting.push_back((@start(), 0))
  while waiting.pop_front() is some((state, distance)) {
    if distances.has(state) { continue }
    distances[state] = distance
    turn = @play(state) else continue
    for next in turn.next { waiting.push_back((next, distance + 1)) }
  }

  distances
}

pub fn Tale.is_sound(self) -> Bool { @distances().all((state, _) => @play(state) is not none) }

fn Tale.after(self, actions: [Action], take values: List<Int>) -> List<Int>? {
  for action in actions {
    if not @allows(action.check, values) { continue }
    match action.verb {
      :set(value) => values[action.variable] = value
      :raise => values[action.variable] += 1
      :lower => values[action.variable] -= 1
    }

    if @variables[action.variable].values.get(values[action.variable]) is none { return none }
  }

  values
}

fn Tale.paragraphs(self, parts: [Part], values: [Int]) -> List<Text> {
  shown = @shown(parts, values)
  shown.lines().filter(line => not line.is_blank()).map(line => line.words().list().join(" "))
}

fn Tale.shown(self, parts: [Part], values: [Int]) -> Text {
  var shown = ""
  for part in parts {
    match part {
      :phrase(phrase) => shown.add(phrase.shown)
      :value(variable) => shown.add(@variables[variable].values[values[variable]])
      :fork(arms, otherwise) => {
        open = arms.filter(arm => @passes(arm.check, values))
        shown.add(@shown(if open.is_empty() { otherwise } else { open[0].parts }, values))
      }
    }
  }

  shown
}

pub fn Tale.allows(self, check: Check?, values: [Int]) -> Bool {
  if check is some(given) { @passes(given, values) } else { true }
}

fn Tale.passes(self, check: Check, values: [Int]) -> Bool {
  match check {
    :flag(variable) => @variables[variable].values[values[variable]] == "yes"
    :compare(variable, :equal, value) => values[variable] == value
    :compare(variable, :unequal, value) => values[variable] != value
    :compare(variable, :at_least, value) => values[variable] >= value
    :compare(variable, :at_most, value) => values[variable] <= value
    :negated(inner) => not @passes(inner, values)
    :both(a, b) => @passes(a, values) and @passes(b, values)
    :either(a, b) => @passes(a, values) or @passes(b, values)
  }
}
