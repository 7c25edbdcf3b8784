// Works out what each variable costs: the copies of scenes that could go if it were forgotten.
import graph { UnionFind }
import ./needs
import ./play { Situation }
import ./story { Story, Value }
import ./visits

pub data Cost { variable: Text, passages: Int, lines: Int, worst_scene: Text? }

// The passage that one scene has for each set of values. Only the variables in `deciding` are
// needed to tell which, and the rest have been set to 0.
data Copies { deciding: List<Size>, passages: Map<List<Value>, Size> }

// `passage_of` has each situation's passage, and `lines` has each passage's length. The dearest
// variable comes first.
pub fn variable_costs(
  story: Story,
  situations: [Situation],
  passage_of: [Size],
  lines: [Size],
) -> List<Cost> {
  claim is_ranking(result, story, lines.sum())

  var scenes = copies_by_scene(story, situations, passage_of)
  for edit copies in scenes { copies.drop_needless_variables() }
  var costs = List.filled_by(story.variables.size, variable => {
    var sets = UnionFind()
    cost_of(story, variable, scenes, lines, edit sets)
  })

  // Copies that differ by several variables at once may not be charged yet. So the variables are
  // also forgotten one after another, from the last, which leaves one copy of each scene.
  var sets = UnionFind(), saved = 0
  for variable in reverse 0..story.variables.size {
    invariant saved >= 0 and costs.size == story.variables.size
    invariant every at, cost in costs {
      cost.variable == story.variables[at].name and 0 <= cost.lines <= lines.sum()
    }

    so_far = cost_of(story, variable, scenes, lines, edit sets)
    in_turn = Cost { ..so_far, lines: so_far.lines - saved }
    if in_turn.lines > costs[variable].lines { costs[variable] = in_turn }
    saved = so_far.lines
    for edit copies in scenes { copies.forget(variable) }
  }

  costs.sort_by(cost => -cost.lines)
  costs
}

// Every variable is listed, the dearest first, and none costs less than nothing or more than the
// book.
pub spec fn is_ranking(costs: [Cost], story: Story, book_lines: Int) -> Bool {
  costs.size == story.variables.size
    and (every variable in story.variables {
      any cost in costs { cost.variable == variable.name }
    })
    and (every at in 1..costs.size { costs[at - 1].lines >= costs[at].lines })
    and every cost in costs { 0 <= cost.lines <= book_lines }
}

// Joins the sets of copies that differ only by the variable. The lines are those of all but the
// longest passage in each set, including any that were joined before.
fn cost_of(
  story: Story,
  variable: Size,
  scenes: [Copies],
  lines: [Size],
  edit sets: UnionFind,
) -> Cost {
  claim story.variables.get(variable)?.name == result.variable
  claim 0 <= result.lines <= lines.sum()
  claim result.passages >= 0 and (result.worst_scene is none) == (result.passages == 0)

  var passages = 0, most = 0, worst_scene: Text? = none
  for scene, copies in scenes {
    invariant 0 <= most <= passages and (most == 0) == (passages == 0)

    if not copies.deciding.has(variable) { continue }
    joined = copies.join_across(variable, edit sets)
    passages += joined
    if joined > most { (most, worst_scene) = (joined, story.scenes[scene].name) }
  }

  var longest = List.filled(lines.size, 0)
  for passage, root in sets.labels(lines.size) {
    invariant longest.size == lines.size and every length in longest { length >= 0 }
    invariant 0 <= longest.sum() <= lines[..passage].sum()

    longest[root] = max(longest[root], lines[passage])
  }

  Cost {
    variable: story.variables[variable].name,
    passages,
    lines: lines.sum() - longest.sum(),
    worst_scene,
  }
}

// Returns how many fewer sets there are now.
fn Copies.join_across(self, variable: Size, edit sets: UnionFind) -> Int {
  var firsts = Map<List<Value>, Size>(), joined = 0
  for values, passage in @passages {
    if sets.union(firsts.get_or_insert(forgetting(values, variable), passage), passage) {
      joined += 1
    }
  }

  joined
}

// Keeps one of each set of copies that differ only by the variable.
fn Copies.forget(edit self, variable: Size) {
  if not @deciding.has(variable) { return }
  var fewer = Map<List<Value>, Size>()
  for values, passage in @passages { fewer.put(forgetting(values, variable), passage) }
  @passages = fewer
}

// A variable that can be told from the others is free. Of two that always change together, it's the
// later one that's dropped.
fn Copies.drop_needless_variables(edit self) {
  for variable in @deciding.reversed() {
    if @without(variable) is some(fewer) {
      @passages = fewer
      @deciding.retain(other => other != variable)
    }
  }
}

// This is none if the other variables aren't enough to tell the passage.
fn Copies.without(self, variable: Size) -> Map<List<Value>, Size>? {
  var fewer = Map<List<Value>, Size>()
  for values, passage in @passages {
    if fewer.get_or_insert(forgetting(values, variable), passage) != passage { return none }
  }

  fewer
}

fn forgetting(take values: List<Value>, variable: Size) -> List<Value> {
  values[variable] = 0
  values
}

// A variable that can't be consulted again is left out, or it could be charged for one that moves
// with it. So is one that always has the same value in the scene. A long story has hundreds that it
// hasn't got to yet, and finding each needless would take a pass over all of the scene's copies.
fn copies_by_scene(story: Story, situations: [Situation], passage_of: [Size]) -> List<Copies> {
  var scenes = List.filled(story.scenes.size, Copies { deciding: [], passages: Map() })
  for variable, by_scene in needs.where_consulted(story) {
    for scene, is_live in by_scene {
      if is_live { scenes[scene].deciding.push(variable) }
    }
  }

  visits_to = visits.by_scene(story, situations)
  for scene, edit copies in scenes {
    copies.deciding.retain(variable => visits.varies(variable, situations, visits_to[scene]))
    for position in visits_to[scene] {
      var values = List.filled(story.variables.size, Value(0))
      for variable in copies.deciding { values[variable] = situations[position].values[variable] }
      copies.passages.put(values, passage_of[position])
    }
  }

  scenes
}
