// What a story has to remember at each scene, by searching forward from it.
import ./tales { Check, Part, Scene, State, Tale }

// Each scene that a reader can get to, with the values of just the variables that are needed there.
pub fn situations(tale: Tale) -> Set<State> {
  Set.of(tale.distances().keys().map(state => {
    State { ..state, values: needed_at(tale, state.scene).map(variable => state.values[variable]) }
  }))
}

pub fn needed_at(tale: Tale, scene: Int) -> List<Int> {
  List.filled_by(tale.variables.size, variable => variable).filter(variable => {
    carried_to(tale, scene, variable).any(later => {
      (named_in_scene(tale.scenes[later]) + moved_in_scene(tale.scenes[later])).has(variable)
    })
  })
}

// For the costs, being raised or lowered doesn't count.
pub fn may_be_consulted(tale: Tale, scene: Int, variable: Int) -> Bool {
  carried_to(tale, scene, variable).any(later => named_in_scene(tale.scenes[later]).has(variable))
}

// The scenes that follow before the variable is sure to have been set, from this one on.
fn carried_to(tale: Tale, start: Int, variable: Int) -> Set<Int> {
  var seen = Set<Int>(), waiting: List<Int> = [start]
  while waiting.pop() is some(scene) {
    if not seen.add(scene) { continue }
    for choice in tale.scenes[scene].choices {
      certain = choice.actions.filter(action => action.check is none and action.verb is :set(_))
      if certain.all(action => action.variable != variable) { waiting.push(choice.target) }
    }
  }

  seen
}

fn moved_in_scene(scene: Scene) -> List<Int> {
  actions = scene.choices.flat_map(choice => choice.actions)
  actions.filter(action => action.verb is :raise | :lower).map(action => action.variable)
}

fn named_in_scene(scene: Scene) -> List<Int> {
  named_in_parts(scene.text) + scene.choices.flat_map(choice => {
    named_in_parts(choice.label)
      + named_in_check(choice.gate)
      + choice.actions.flat_map(action => named_in_check(action.check))
  })
}

fn named_in_parts(parts: [Part]) -> List<Int> {
  var found = List<Int>()
  for part in parts {
    match part {
      :phrase(_) => {}
      :value(variable) => found.push(variable)
      :fork(arms, otherwise) => {
        for arm in arms {
          found += named_in_check(arm.check) + named_in_parts(arm.parts)
        }

        found += named_in_parts(otherwise)
      }
    }
  }

  found
}

fn named_in_check(check: Check?) -> List<Int> {
  match check {
    none => []
    some(:flag(variable)) | some(:compare(variable, _, _)) => [variable]
    some(:negated(inner)) => named_in_check(inner)
    some(:both(a, b)) | some(:either(a, b)) => named_in_check(a) + named_in_check(b)
  }
}
