// Why the search marks just the scenes where a variable is needed.
part of needs

spec fn choice_at(story: Story, entrance: Entrance) -> Choice? {
  (try story.scenes.get(entrance.source)).choices.get(entrance.pick)
}

// The lists have just the choices that come before this source's pick.
spec fn are_entrances(entrances: [List<Entrance>], story: Story, source: Int, pick: Int) -> Bool {
  entrances.size == story.scenes.size and every target in 0..entrances.size {
    every entrance: Entrance {
      entrances[target].has(entrance)
        == (choice_at(story, entrance) is some(choice)
          and choice.target == target
          and (entrance.source < source or (entrance.source == source and entrance.pick < pick)))
    }
  }
}

spec fn keeps_marks(before: [Bool], after: [Bool]) -> Bool {
  after.size == before.size and every scene in 0..before.size { after[scene] or not before[scene] }
}

spec fn are_all_needing(story: Story, variable: Int, is_marked: [Bool]) -> Bool {
  every scene: Size {
    if is_marked.get(scene) == true { is_needed(story, scene, variable) }
  }
}

// The choice's own scene is marked, unless the choice overwrites the variable.
spec fn is_carried(story: Story, variable: Int, is_marked: [Bool], entrance: Entrance) -> Bool {
  choice_at(story, entrance) is some(choice)
    and (is_marked.get(entrance.source) == true or meaning.overwrites(choice.effects, variable))
}

// Each mark has been carried back along every choice, unless its scene is still waiting.
spec fn is_closed(story: Story, variable: Int, is_marked: [Bool], waiting: [Size]) -> Bool {
  every entrance: Entrance {
    if choice_at(story, entrance) is some(choice) and is_marked.get(choice.target) == true {
      waiting.has(choice.target) or is_carried(story, variable, is_marked, entrance)
    }
  }
}

proof fn route_needs(story: Story, scene: Size, variable: Int, route: Route) {
  claim if is_read_after(story, scene, variable, route.picks) { is_needed(story, scene, variable) }
}

proof fn need_is_carried_back(story: Story, scene: Size, pick: Int, variable: Int) {
  require scene < story.scenes.size and 0 <= pick < story.scenes[scene].choices.size

  spec choice = story.scenes[scene].choices[pick]
  claim if is_needed(story, choice.target, variable) {
    is_needed(story, scene, variable) or meaning.overwrites(choice.effects, variable)
  }

  prove every route: Route {
    if is_read_after(story, choice.target, variable, route.picks) {
      is_needed(story, scene, variable) or meaning.overwrites(choice.effects, variable)
    }
  } by {
    prove ([pick] + route.picks)[1..] == route.picks
    route_needs(story, scene, variable, Route { picks: [pick] + route.picks })
  }
}

spec fn marks_readers(story: Story, variable: Int, is_marked: [Bool]) -> Bool {
  is_marked.size == story.scenes.size and every scene in 0..is_marked.size {
    if meaning.reads(story.scenes[scene], variable) { is_marked[scene] }
  }
}

proof fn closed_has_all(story: Story, variable: Int, is_marked: [Bool]) {
  require marks_readers(story, variable, is_marked) and is_closed(story, variable, is_marked, [])
  claim every scene: Size {
    if is_needed(story, scene, variable) { is_marked.get(scene) == true }
  } by {
    prove every route: Route {
      if is_read_after(story, scene, variable, route.picks) { is_marked.get(scene) == true }
    } by {
      closed_has_route(story, variable, is_marked, scene, route.picks)
    }
  }
}

proof fn closed_has_route(
  story: Story,
  variable: Int,
  is_marked: [Bool],
  scene: Size,
  picks: [Int],
) {
  require marks_readers(story, variable, is_marked) and is_closed(story, variable, is_marked, [])
  require is_read_after(story, scene, variable, picks)
  decreases picks.size
  claim is_marked.get(scene) == true

  if picks.first() is some(pick) {
    closed_has_route(
      story,
      variable,
      is_marked,
      story.scenes[scene].choices[pick].target,
      picks[1..],
    )
    prove is_carried(story, variable, is_marked, Entrance { source: scene, pick })
  }
}
