// Works out where a variable's value can still matter, from the story as it's written.
part proofs/needs, proofs/forgetting

import ./book { Route }
import ./meaning { is_needed, is_read_after }
import ./play { Situation, Wording }
import ./story { Choice, Condition, Effect, Piece, Scene, Story, Value, always_true }

// For each variable and then each scene, whether the story can go on to read the variable before
// setting it again. Raising or lowering it counts, since that could take it past its end.
pub fn where_needed(story: Story) -> List<List<Bool>> {
  claim are_needs(result, story)

  entrances = entrances_to_each(story)
  List.filled_by(story.variables.size, variable => scenes_needing(story, entrances, variable))
}

pub spec fn are_needs(needed: [List<Bool>], story: Story) -> Bool {
  needed.size == story.variables.size
    and every variable in 0..needed.size { is_need_of(needed[variable], story, variable) }
}

spec fn is_need_of(by_scene: [Bool], story: Story, variable: Int) -> Bool {
  by_scene.size == story.scenes.size and every scene: Size {
    if scene < by_scene.size { by_scene[scene] == is_needed(story, scene, variable) }
  }
}

fn scenes_needing(story: Story, entrances: [List<Entrance>], variable: Size) -> List<Bool> {
  proved require are_entrances(entrances, story, story.scenes.size, 0)
  claim is_need_of(result, story, variable)

  reading = story.scenes.map(scene => scene_reads(scene, variable))
  needing = carry_back(story, entrances, variable, reading)
  proof closed_has_all(story, variable, needing)
  needing
}

// Puts each variable that isn't needed at its first value, so that it tells no situations apart.
pub fn forget(edit situation: Situation, needed: [List<Bool>]) {
  claim situation.scene == old situation.scene
    and situation.values.size == old situation.values.size
  claim every story: Story {
    if are_needs(needed, story) and situation.values.size == needed.size {
      situation == meaning.remembered(story, old situation)
    }
  }

  spec whole = situation
  for variable, by_scene in needed {
    invariant every other, value in situation.values {
      value
        == if other < variable and needed[other].get(whole.scene) == false {
          0
        } else {
          whole.values[other]
        }
    }

    if not by_scene[situation.scene] { situation.values[variable] = 0 }
  }
}

// Like `where_needed`, but only showing or testing a variable counts, as only that can cost pages.
pub fn where_consulted(story: Story) -> List<List<Bool>> {
  entrances = entrances_to_each(story)
  List.filled_by(story.variables.size, variable => {
    consults = story.scenes.map(scene => scene_consults(scene, variable))
    carry_back(story, entrances, variable, consults)
  })
}

// A choice, seen from the scene that it leads to.
data Entrance { source: Size, pick: Size }

fn entrances_to_each(story: Story) -> List<List<Entrance>> {
  claim are_entrances(result, story, story.scenes.size, 0)

  var entrances = List.filled(story.scenes.size, List<Entrance>())
  for source, scene in story.scenes {
    for pick, choice in scene.choices {
      invariant are_entrances(entrances, story, source, pick)

      entrances[choice.target].push(Entrance { source, pick })
    }
  }

  entrances
}

// Also marks each scene that can lead to a marked one without overwriting the variable.
fn carry_back(
  story: Story,
  entrances: [List<Entrance>],
  variable: Size,
  take is_marked: List<Bool>,
) -> List<Bool> {
  proved require are_entrances(entrances, story, story.scenes.size, 0)
  proved require is_marked.size == story.scenes.size
  claim keeps_marks(old is_marked, result) and is_closed(story, variable, result, [])
  claim if are_all_needing(story, variable, old is_marked) {
    are_all_needing(story, variable, result)
  }

  spec given = is_marked
  var waiting = List<Size>()
  for scene in 0..is_marked.size {
    if is_marked[scene] { waiting.push(scene) }
  }

  while waiting.pop() is some(scene) {
    invariant keeps_marks(given, is_marked) and is_closed(story, variable, is_marked, waiting)
    invariant every other in waiting { is_marked.get(other) == true }

    // A new mark comes from an earlier one, which is why no scene is marked without need.
    invariant if are_all_needing(story, variable, given) {
      are_all_needing(story, variable, is_marked)
    }

    spec before = is_marked
    spec queued = waiting
    for done, entrance in entrances[scene] {
      invariant keeps_marks(before, is_marked)
      invariant every other: Size {
        waiting.has(other)
          == (queued.has(other) or (is_marked.get(other) == true and before.get(other) != true))
      }

      invariant every earlier in entrances[scene][..done] {
        is_carried(story, variable, is_marked, earlier)
      }

      invariant if are_all_needing(story, variable, given) {
        are_all_needing(story, variable, is_marked)
      }

      proof need_is_carried_back(story, entrance.source, entrance.pick, variable)
      choice = story.scenes[entrance.source].choices[entrance.pick]
      if not is_marked[entrance.source] and not overwrites(choice, variable) {
        is_marked[entrance.source] = true
        waiting.push(entrance.source)
      }
    }
  }

  is_marked
}

fn overwrites(choice: Choice, variable: Size) -> Bool {
  claim result == meaning.overwrites(choice.effects, variable)

  choice.effects.any(effect => {
    effect.variable == variable and effect.change is :set(_) and effect.condition == always_true
  })
}

fn scene_reads(scene: Scene, variable: Size) -> Bool {
  claim result == meaning.reads(scene, variable)

  scene_consults(scene, variable) or moves(scene, variable)
}

fn moves(scene: Scene, variable: Size) -> Bool {
  scene.choices.any(choice => {
    choice.effects.any(effect => effect.variable == variable and effect.change is :raise | :lower)
  })
}

fn scene_consults(scene: Scene, variable: Size) -> Bool {
  text_consults(scene.text, variable)
    or scene.choices.any(choice => choice_consults(choice, variable))
}

fn choice_consults(choice: Choice, variable: Size) -> Bool {
  text_consults(choice.label, variable)
    or condition_consults(choice.condition, variable)
    or choice.effects.any(effect => condition_consults(effect.condition, variable))
}

fn text_consults(pieces: [Piece], variable: Size) -> Bool {
  claim result == any piece in pieces { meaning.piece_names(piece, variable) }

  pieces.any(piece => match piece {
    :words(_) => false
    :value_of(shown) => shown == variable
    :first_of(branches) => branches.any(branch => {
      condition_consults(branch.condition, variable) or text_consults(branch.pieces, variable)
    })
  })
}

fn condition_consults(condition: Condition, variable: Size) -> Bool {
  claim result == meaning.condition_names(condition, variable)

  match condition {
    :between(tested, _, _) => tested == variable
    :opposite(inner) => condition_consults(inner, variable)
    :all_of(parts) | :any_of(parts) => parts.any(part => condition_consults(part, variable))
  }
}
