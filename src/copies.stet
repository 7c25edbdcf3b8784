// The copies that the book has of one scene, and the variables that decide which a reader gets.
import graph { UnionFind }
import ./needs
import ./play { Situation }
import ./story { Story, Value }
import ./visits

// The passage that the scene has for each set of values. The variables in `deciding` are enough to
// tell which, and the rest have been set to 0.
pub type Copies { deciding: List<Size>, passages: Map<List<Value>, Size> }

// `passage_of` has each situation's passage.
pub fn by_scene(story: Story, situations: [Situation], passage_of: [Size]) -> List<Copies> {
  // A variable that can't be consulted again is left out, or it could be charged for one that moves
  // with it.
  consulted = consulted_by_scene(story)
  var scenes = List<Copies>()
  for scene, there in visits.by_scene(story, situations) {
    // So is one that doesn't vary here. A long story has hundreds that it hasn't got to yet, and
    // finding each redundant would take a pass over all of the scene's copies.
    varying = consulted[scene].filter(variable => visits.varies(variable, situations, there))
    var copies = gather(varying, situations, there, passage_of)
    copies.drop_redundant_variables()
    scenes.push(copies)
  }

  scenes
}

// For each scene, the variables that may be shown or tested there or later, before they're set.
fn consulted_by_scene(story: Story) -> List<List<Size>> {
  var consulted = List.filled(story.scenes.size, List<Size>())
  for variable, scenes in needs.where_consulted(story) {
    for scene, is_consulted in scenes {
      if is_consulted { consulted[scene].push(variable) }
    }
  }

  consulted
}

// Files the passage of each visit under its values of the deciding variables.
fn gather(
  take deciding: List<Size>,
  situations: [Situation],
  there: [Size],
  passage_of: [Size],
) -> Copies {
  var passages = Map<List<Value>, Size>()
  for visit in there {
    var values = List.filled(situations[visit].values.size, Value(0))
    for variable in deciding { values[variable] = situations[visit].values[variable] }
    passages.put(values, passage_of[visit])
  }

  Copies { deciding, passages }
}

// A variable is redundant if the others are enough to tell the passage. Of two that always change
// together, it's the later one that's dropped.
fn Copies.drop_redundant_variables(edit self) {
  for variable in @deciding.reversed() {
    if @without(variable) is some(fewer) {
      @passages = fewer
      @deciding.retain(other => other != variable)
    }
  }
}

// This is none unless the variable is redundant.
fn Copies.without(self, variable: Size) -> Map<List<Value>, Size>? {
  var fewer = Map<List<Value>, Size>()
  for values, passage in @passages {
    if fewer.get_or_insert(forgetting(values, variable), passage) != passage { return none }
  }

  fewer
}

// Joins the sets of the passages that differ only by the variable. Returns how many fewer sets
// there are now.
pub fn Copies.join_across(self, variable: Size, edit sets: UnionFind) -> Int {
  if not @deciding.has(variable) { return 0 }
  var firsts = Map<List<Value>, Size>(), joined = 0
  for values, passage in @passages {
    if sets.union(firsts.get_or_insert(forgetting(values, variable), passage), passage) {
      joined += 1
    }
  }

  joined
}

// Keeps one of each set of copies that differ only by the variable.
pub fn Copies.forget(edit self, variable: Size) {
  if not @deciding.has(variable) { return }
  var fewer = Map<List<Value>, Size>()
  for values, passage in @passages { fewer.put(forgetting(values, variable), passage) }
  @passages = fewer
}

fn forgetting(take values: List<Value>, variable: Size) -> List<Value> {
  values[variable] = 0
  values
}
