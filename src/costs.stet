// Works out what each variable costs: the copies of scenes that could go if it were forgotten.
import graph { UnionFind }
import ./copies { Copies }
import ./play { Situation }
import ./story { Story }

pub data Cost { variable: Text, passages: Int, lines: Int, worst_scene: Text? }

// The book as it would be with some variables forgotten. The passages in each of `sets` would be
// printed as one, the longest, and the book would then take `lines`.
data Abridgment { sets: UnionFind, lines: Int }

// `passage_of` has each situation's passage, and `heights` has each passage's lines. The dearest
// variable comes first.
pub fn variable_costs(
  story: Story,
  situations: [Situation],
  passage_of: [Size],
  heights: [Size],
) -> List<Cost> {
  claim is_ranking(result, story, heights.sum())

  scenes = copies.by_scene(story, situations, passage_of)
  alone = costs_alone(story, scenes, heights)
  in_turn = costs_in_turn(story, scenes, heights)
  var costs = List.filled_by(story.variables.size, variable => {
    if in_turn[variable].lines > alone[variable].lines {
      in_turn[variable]
    } else {
      alone[variable]
    }
  })

  costs.sort_by(cost => -cost.lines)
  costs
}

// Every variable is listed, the dearest first, and none costs less than nothing or more than the
// book.
pub spec fn is_ranking(costs: [Cost], story: Story, book_lines: Int) -> Bool {
  costs.size == story.variables.size
    and (every variable in story.variables {
      any cost in costs { cost.variable == variable.name }
    })
    and (every at in 1..costs.size { costs[at - 1].lines >= costs[at].lines })
    and every cost in costs { 0 <= cost.lines <= book_lines }
}

// What each variable would save if it were the only one forgotten.
fn costs_alone(story: Story, scenes: [Copies], heights: [Size]) -> List<Cost> {
  claim result.size == story.variables.size
  claim every at, cost in result {
    cost.variable == story.variables[at].name and 0 <= cost.lines <= heights.sum()
  }

  List.filled_by(story.variables.size, variable => {
    var abridgment = unabridged(heights)
    abridgment.forget(story, variable, scenes, heights)
  })
}

// What each would save once those that are declared after it had been forgotten. That ends with one
// copy of each scene, so it also charges for copies that differ by several variables at once.
fn costs_in_turn(story: Story, take scenes: List<Copies>, heights: [Size]) -> List<Cost> {
  claim result.size == story.variables.size
  claim every at, cost in result {
    cost.variable == story.variables[at].name and cost.lines <= heights.sum()
  }

  var abridgment = unabridged(heights), costs = List<Cost>()
  for variable in reverse 0..story.variables.size {
    invariant abridgment.lines <= heights.sum() and costs.size == story.variables.size - variable
    invariant every at, cost in costs {
      cost.variable == story.variables[story.variables.size - 1 - at].name
        and cost.lines <= heights.sum()
    }

    costs.push(abridgment.forget(story, variable, scenes, heights))
    for edit scene in scenes { scene.forget(variable) }
  }

  costs.reversed()
}

fn unabridged(heights: [Size]) -> Abridgment {
  Abridgment { sets: UnionFind(), lines: heights.sum() }
}

// Joins the copies that differ only by the variable, and returns what that saves.
fn Abridgment.forget(
  edit self,
  story: Story,
  variable: Size,
  scenes: [Copies],
  heights: [Size],
) -> Cost {
  claim story.variables.get(variable)?.name == result.variable
  claim 0 <= @lines <= heights.sum() and result.lines == old @lines - @lines
  claim result.passages >= 0 and (result.worst_scene is none) == (result.passages == 0)

  var passages = 0, most = 0, worst_scene: Text? = none
  for at, scene in scenes {
    invariant 0 <= most <= passages and (most == 0) == (passages == 0)

    joined = scene.join_across(variable, edit @sets)
    passages += joined
    if joined > most { (most, worst_scene) = (joined, story.scenes[at].name) }
  }

  lines_before = @lines
  @lines = lines_of_longest(@sets.labels(heights.size), heights)
  Cost {
    variable: story.variables[variable].name,
    passages,
    lines: lines_before - @lines,
    worst_scene,
  }
}

// Adds up the longest passage of each set. `set_of` names each passage's set by one of its
// passages.
fn lines_of_longest(set_of: [Size], heights: [Size]) -> Int {
  claim 0 <= result <= heights.sum()

  var longest = List.filled(heights.size, 0)
  for passage, set in set_of {
    invariant longest.size == heights.size and every height in longest { height >= 0 }
    invariant 0 <= longest.sum() <= heights[..passage].sum()

    longest[set] = max(longest[set], heights[passage])
  }

  longest.sum()
}
