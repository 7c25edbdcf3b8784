// Why forgetting changes nothing that a reader sees, hides no mistake and makes none.
part of needs

pub spec fn remembered_outcome(story: Story, choice: Choice, from: Situation) -> Situation? {
  meaning.remembered(story, try meaning.outcome(story, choice, from))
}

// All that the story does from here, it also does from what's remembered.
pub proof fn forgetting_is_harmless(story: Story, whole: Situation) {
  spec kept = meaning.remembered(story, whole)
  claim meaning.offered(story, kept) == meaning.offered(story, whole)
  claim meaning.has_mistake(story, kept) == meaning.has_mistake(story, whole)
  claim every wording: Wording {
    meaning.is_shown(wording, story, kept) == meaning.is_shown(wording, story, whole)
  }

  claim every choice in meaning.offered(story, whole) {
    remembered_outcome(story, choice, kept) == remembered_outcome(story, choice, whole)
  }

  if story.scenes.get(whole.scene) is some(scene) {
    prove every variable: Size {
      if meaning.reads(scene, variable) { kept.values.get(variable) == whole.values.get(variable) }
    } by {
      route_needs(story, whole.scene, variable, Route { picks: [] })
    }

    same_text(story, scene.text, kept.values, whole.values)
    prove every pick, choice in scene.choices {
      meaning.is_true(choice.condition, kept.values)
          == meaning.is_true(choice.condition, whole.values)
        and meaning.text_of(story, choice.label, kept.values)
          == meaning.text_of(story, choice.label, whole.values)
        and remembered_outcome(story, choice, kept) == remembered_outcome(story, choice, whole)
    } by {
      same_truth(choice.condition, kept.values, whole.values)
      same_text(story, choice.label, kept.values, whole.values)
      same_outcome(story, whole, pick)
    }

    prove meaning.offered(story, kept) == meaning.offered(story, whole)
  }
}

proof fn same_truth(condition: Condition, a: [Value], b: [Value]) {
  require every variable: Size {
    if meaning.condition_names(condition, variable) { a.get(variable) == b.get(variable) }
  }

  claim meaning.is_true(condition, a) == meaning.is_true(condition, b)

  match condition {
    :between(_, _, _) => {}
    :opposite(inner) => same_truth(inner, a, b)
    :all_of(parts) | :any_of(parts) => {
      prove every part in parts { meaning.is_true(part, a) == meaning.is_true(part, b) } by {
        same_truth(part, a, b)
      }
    }
  }
}

proof fn same_spelling(story: Story, piece: Piece, a: [Value], b: [Value]) {
  require every variable: Size {
    if meaning.piece_names(piece, variable) { a.get(variable) == b.get(variable) }
  }

  claim meaning.spelled(story, piece, a) == meaning.spelled(story, piece, b)

  if piece is :first_of(branches) {
    prove every branch in branches {
      meaning.is_true(branch.condition, a) == meaning.is_true(branch.condition, b)
    } by {
      same_truth(branch.condition, a, b)
    }

    if branches.find_where(branch => meaning.is_true(branch.condition, a)) is some(first) {
      prove every inner in branches[first].pieces {
        meaning.spelled(story, inner, a) == meaning.spelled(story, inner, b)
      } by {
        same_spelling(story, inner, a, b)
      }
    }
  }
}

proof fn same_text(story: Story, pieces: [Piece], a: [Value], b: [Value]) {
  require every piece in pieces {
    every variable: Size {
      if meaning.piece_names(piece, variable) { a.get(variable) == b.get(variable) }
    }
  }

  claim meaning.text_of(story, pieces, a) == meaning.text_of(story, pieces, b)

  prove every piece in pieces {
    meaning.spelled(story, piece, a) == meaning.spelled(story, piece, b)
  } by {
    same_spelling(story, piece, a, b)
  }
}

// Values that agreed still do afterward, and so do those that were overwritten.
proof fn same_effects(story: Story, effects: [Effect], a: [Value], b: [Value]) {
  require a.size == b.size
  require every effect in effects {
    every variable: Size {
      if meaning.effect_reads(effect, variable) { a.get(variable) == b.get(variable) }
    }
  }

  claim match meaning.values_after(story, effects, a) {
    some(x) => meaning.values_after(story, effects, b) is some(y) and every variable: Size {
      if a.get(variable) == b.get(variable) or meaning.overwrites(effects, variable) {
        x.get(variable) == y.get(variable)
      }
    }
    none => meaning.values_after(story, effects, b) is none
  }

  if effects.last() is some(effect) {
    earlier = effects[..effects.size - 1]
    same_effects(story, earlier, a, b)
    if meaning.values_after(story, earlier, a) is some(x)
        and meaning.values_after(story, earlier, b) is some(y) {
      same_truth(effect.condition, x, y)
    }
  }
}

proof fn same_outcome(story: Story, whole: Situation, pick: Int) {
  require whole.scene < story.scenes.size and 0 <= pick < story.scenes[whole.scene].choices.size

  spec choice = story.scenes[whole.scene].choices[pick]
  spec kept = meaning.remembered(story, whole)

  require every variable: Size {
    if meaning.choice_reads(choice, variable) {
      kept.values.get(variable) == whole.values.get(variable)
    }
  }

  claim remembered_outcome(story, choice, kept) == remembered_outcome(story, choice, whole)

  same_effects(story, choice.effects, kept.values, whole.values)
  if meaning.outcome(story, choice, kept) is some(x)
      and meaning.outcome(story, choice, whole) is some(y) {
    prove every variable: Size {
      if is_needed(story, choice.target, variable) {
        x.values.get(variable) == y.values.get(variable)
      }
    } by {
      need_is_carried_back(story, whole.scene, pick, variable)
    }
  }
}
