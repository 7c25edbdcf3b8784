// Finds what a writer probably didn't mean, though it can be printed.
import graph { Graph }
import ./explore { Exploration }
import ./story { Mistake, Story }
import ./visits

// They come in the order of the story's lines.
pub fn find(story: Story, explored: Exploration) -> List<Mistake> {
  visits_to = visits.by_scene(story, explored.situations)
  can_end = can_reach_an_ending(explored)
  var found = List<Mistake>()
  for index, scene in story.scenes {
    if visits_to[index].is_empty() {
      found.push(Mistake { line: scene.line, message: "no reader can reach '{scene.name}'" })
      continue
    }

    if visits_to[index].any(position => not can_end[position]) {
      message = "a reader can be left in '{scene.name}' with no way to an ending"
      found.push(Mistake { line: scene.line, message })
    }

    for choice in scene.choices {
      if not visits_to[index].any(
        position => choice.condition.holds(explored.situations[position].values)
      ) {
        found.push(Mistake { line: choice.line, message: "this choice is never on offer" })
      }
    }
  }

  found
}

fn can_reach_an_ending(explored: Exploration) -> List<Bool> {
  passages = explored.draft.passages
  links =
    Graph.of(passages, (edit edges, passage) => for target in passage.targets { edges.add(target) })
  links.ancestors(passages.map(passage => passage.targets.is_empty()))
}
