// Works out what each variable costs: the copies of scenes that could go if it were forgotten.
import graph { UnionFind }
import ./copies { Copies }
import ./play { Situation }
import ./story { Story }

pub data Cost { variable: Text, passages: Int, lines: Int, worst_scene: Text? }

// `passage_of` has each situation's passage, and `lines` has each passage's length. The dearest
// variable comes first.
pub fn variable_costs(
  story: Story,
  situations: [Situation],
  passage_of: [Size],
  lines: [Size],
) -> List<Cost> {
  claim is_ranking(result, story, lines.sum())

  var scenes = copies.by_scene(story, situations, passage_of)
  var costs = List.filled_by(story.variables.size, variable => {
    var sets = UnionFind()
    cost_of(story, variable, scenes, lines, edit sets)
  })

  // Copies that differ by several variables at once may not be charged yet. So the variables are
  // also forgotten one after another, from the last, which leaves one copy of each scene.
  var sets = UnionFind(), saved = 0
  for variable in reverse 0..story.variables.size {
    invariant saved >= 0 and costs.size == story.variables.size
    invariant every at, cost in costs {
      cost.variable == story.variables[at].name and 0 <= cost.lines <= lines.sum()
    }

    so_far = cost_of(story, variable, scenes, lines, edit sets)
    in_turn = Cost { ..so_far, lines: so_far.lines - saved }
    if in_turn.lines > costs[variable].lines { costs[variable] = in_turn }
    saved = so_far.lines
    for edit scene in scenes { scene.forget(variable) }
  }

  costs.sort_by(cost => -cost.lines)
  costs
}

// Every variable is listed, the dearest first, and none costs less than nothing or more than the
// book.
pub spec fn is_ranking(costs: [Cost], story: Story, book_lines: Int) -> Bool {
  costs.size == story.variables.size
    and (every variable in story.variables {
      any cost in costs { cost.variable == variable.name }
    })
    and (every at in 1..costs.size { costs[at - 1].lines >= costs[at].lines })
    and every cost in costs { 0 <= cost.lines <= book_lines }
}

// Joins the sets of copies that differ only by the variable. The lines are those of all but the
// longest passage in each set, including any that were joined before.
fn cost_of(
  story: Story,
  variable: Size,
  scenes: [Copies],
  lines: [Size],
  edit sets: UnionFind,
) -> Cost {
  claim story.variables.get(variable)?.name == result.variable
  claim 0 <= result.lines <= lines.sum()
  claim result.passages >= 0 and (result.worst_scene is none) == (result.passages == 0)

  var passages = 0, most = 0, worst_scene: Text? = none
  for at, scene in scenes {
    invariant 0 <= most <= passages and (most == 0) == (passages == 0)

    joined = scene.join_across(variable, edit sets)
    passages += joined
    if joined > most { (most, worst_scene) = (joined, story.scenes[at].name) }
  }

  var longest = List.filled(lines.size, 0)
  for passage, root in sets.labels(lines.size) {
    invariant longest.size == lines.size and every length in longest { length >= 0 }
    invariant 0 <= longest.sum() <= lines[..passage].sum()

    longest[root] = max(longest[root], lines[passage])
  }

  Cost {
    variable: story.variables[variable].name,
    passages,
    lines: lines.sum() - longest.sum(),
    worst_scene,
  }
}
