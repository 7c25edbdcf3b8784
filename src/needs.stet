// Works out where a variable's value can still matter, from the story as it's written.
import ./play { Situation }
import ./story { Choice, Condition, Piece, Scene, Story, always_true }

// For each variable and then each scene, whether the story can go on to read the variable before
// setting it again. Raising or lowering it counts, since that could take it past its end.
pub fn where_needed(story: Story) -> List<List<Bool>> {
  entrances = entrances_to_each(story)
  List.filled_by(story.variables.size, variable => {
    reads = story.scenes.map(scene => scene_consults(scene, variable) or moves(scene, variable))
    carry_back(story, entrances, variable, reads)
  })
}

// Puts each variable that isn't needed at its first value, so that it tells no situations apart.
pub fn forget(edit situation: Situation, needed: [List<Bool>]) {
  for variable, by_scene in needed {
    if not by_scene[situation.scene] { situation.values[variable] = 0 }
  }
}

// Like `where_needed`, but only showing or testing a variable counts, as only that can cost pages.
pub fn where_consulted(story: Story) -> List<List<Bool>> {
  entrances = entrances_to_each(story)
  List.filled_by(story.variables.size, variable => {
    consults = story.scenes.map(scene => scene_consults(scene, variable))
    carry_back(story, entrances, variable, consults)
  })
}

// A choice, seen from the scene that it leads to.
data Entrance { source: Size, pick: Size }

fn entrances_to_each(story: Story) -> List<List<Entrance>> {
  var entrances = List.filled(story.scenes.size, List<Entrance>())
  for source, scene in story.scenes {
    for pick, choice in scene.choices { entrances[choice.target].push(Entrance { source, pick }) }
  }

  entrances
}

// Also marks each scene that can lead to a marked one without overwriting the variable.
fn carry_back(
  story: Story,
  entrances: [List<Entrance>],
  variable: Size,
  take is_marked: List<Bool>,
) -> List<Bool> {
  var waiting = List<Size>()
  for scene in 0..is_marked.size {
    if is_marked[scene] { waiting.push(scene) }
  }

  while waiting.pop() is some(scene) {
    for entrance in entrances[scene] {
      choice = story.scenes[entrance.source].choices[entrance.pick]
      if not is_marked[entrance.source] and not overwrites(choice, variable) {
        is_marked[entrance.source] = true
        waiting.push(entrance.source)
      }
    }
  }

  is_marked
}

fn overwrites(choice: Choice, variable: Size) -> Bool {
  choice.effects.any(effect => {
    effect.variable == variable and effect.change is :set(_) and effect.condition == always_true
  })
}

fn moves(scene: Scene, variable: Size) -> Bool {
  scene.choices.any(choice => {
    choice.effects.any(effect => effect.variable == variable and effect.change is :raise | :lower)
  })
}

fn scene_consults(scene: Scene, variable: Size) -> Bool {
  text_consults(scene.text, variable)
    or scene.choices.any(choice => choice_consults(choice, variable))
}

fn choice_consults(choice: Choice, variable: Size) -> Bool {
  text_consults(choice.label, variable)
    or condition_consults(choice.condition, variable)
    or choice.effects.any(effect => condition_consults(effect.condition, variable))
}

fn text_consults(pieces: [Piece], variable: Size) -> Bool {
  pieces.any(piece => match piece {
    :words(_) => false
    :value_of(shown) => shown == variable
    :first_of(branches) => branches.any(branch => {
      condition_consults(branch.condition, variable) or text_consults(branch.pieces, variable)
    })
  })
}

fn condition_consults(condition: Condition, variable: Size) -> Bool {
  match condition {
    :between(tested, _, _) => tested == variable
    :opposite(inner) => condition_consults(inner, variable)
    :all_of(parts) | :any_of(parts) => parts.any(part => condition_consults(part, variable))
  }
}
