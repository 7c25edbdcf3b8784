// Follows every choice of a story, and makes a draft that has a passage for each situation.
// Each variable is forgotten wherever it isn't needed.
part proofs/explore, proofs/refusals

import ./book { Book, Passage, Route }
import ./meaning { Listing, remembered }
import ./needs { remembered_outcome }
import ./play { Situation, Wording }
import ./story { Mistake, Story }
import ./visits

pub type Limit = Int where it >= 1

// Each situation has the same position as its passage.
pub data Exploration { situations: List<Situation>, draft: Book }

// It names the scene that had the most situations so far, and the variables that differ among them.
pub data TooManySituations { limit: Limit, scene: Text, variables: List<Text> }

// A mistake that only shows in some situations, with a shortest way to one of them.
pub data Stuck { mistake: Mistake, steps: List<Step> }
pub data Step { scene: Text, label: Text }

pub fn explore(story: Story, limit: Limit) -> Exploration {
  claim succeeds == (meaning.is_sound(story) and meaning.is_within(story, limit))
  claim if fails Stuck(_) { not meaning.is_sound(story) }
  claim if fails TooManySituations(_) { not meaning.is_within(story, limit) }
  claim if succeeds {
    result.draft.passages.size == result.situations.size <= limit
  }

  // Any sequence of choices reads the same in the draft as in the story.
  claim if succeeds {
    every route: Route {
      meaning.is_seen_after(
        book.wording_after(result.draft.passages, 0, route.picks),
        story,
        route.picks,
      )
    }
  }

  var found = Set<Situation>(), wordings = Set<Frozen<Wording>>(), passages = List<Passage>()
  needed = needs.where_needed(story)
  var start = play.opening(story)
  needs.forget(edit start, needed)
  found.add(start)
  while passages.size < found.size {
    invariant every situation in found.keys() { is_counted(story, situation) }
    invariant passages.size <= found.size <= limit and found.keys().get(0) == start

    // Each passage so far shows its own situation, which is why the draft reads as the story does.
    invariant all_show(story, found.keys(), passages)

    // Each situation was found from an earlier one, which is why every passage can be reached.
    invariant every position in 1..found.size { follows_earlier(passages, position) }

    spec known = found.keys()
    proof mistake_is_real(story, known[passages.size])
    var shown = play.view(story, found.key_at(passages.size)) catch Mistake(mistake) {
      fail Stuck { mistake, steps: steps_to(passages.size, story, found, passages) }
    }

    spec outcomes = shown.next
    for edit next in shown.next { needs.forget(edit next, needed) }
    prove every pick, next in shown.next { next == remembered(story, outcomes[pick]) }
    prove every pick, next in shown.next { is_counted(story, next) } by {
      outcome_is_counted(story, known[passages.size], pick, next)
    }

    targets = positions_in(edit found, shown.next)
    proof is_over(story, found, limit)
    if found.size > limit { fail too_many(story, found.into_list(), limit) }
    passage = Passage { wording: share(edit wordings, shown.wording), targets }
    proof one_more_shows(story, known, found.keys(), passages, passage)
    proof new_ones_follow(passages, passage, known.size, found.size)
    passages.push(passage)
  }

  proof none_is_missed(story, found.keys(), passages, limit)
  proof draft_is_whole(story, found.keys(), passages)
  prove every route: Route {
    meaning.is_seen_after(book.wording_after(passages, 0, route.picks), story, route.picks)
  } by {
    draft_keeps_step(story, found.keys(), passages, route.picks)
  }

  Exploration { situations: found.into_list(), draft: Book(passages) }
}

// Adds the situations that are new.
fn positions_in(edit found: Set<Situation>, situations: [Situation]) -> List<Size> {
  claim (old found).keys().is_prefix_of(found.keys())
  claim are_positions(result, situations, found.keys())
  claim every position in (old found).size..found.size { result.has(position) }

  var positions = List<Size>()
  for situation in situations {
    positions.push(found.position(situation) else found.size)
    found.add(situation)
  }

  positions
}

fn share(edit wordings: Set<Frozen<Wording>>, take wording: Wording) -> Frozen<Wording> {
  claim result.value == old wording

  frozen = Frozen.of(wording)
  if wordings.position(frozen) is some(known) { return wordings.key_at(known) }
  wordings.add(frozen)
  frozen
}

// The search is breadth first, so the first passage that leads somewhere is on a shortest way
// there.
fn steps_to(goal: Size, story: Story, found: Set<Situation>, passages: [Passage]) -> List<Step> {
  var arrivals = Map<Size, (Size, Size)>()
  for from, passage in passages {
    for pick, target in passage.targets { _ = arrivals.get_or_insert(target, (from, pick)) }
  }

  var steps = List<Step>(), position = goal
  while position > 0 {
    (from, pick) = arrivals[position]
    scene = story.scenes[found.key_at(from).scene]
    steps.push(Step { scene: scene.name, label: passages[from].wording.labels[pick] })
    position = from
  }

  steps.reversed()
}

fn too_many(story: Story, situations: [Situation], limit: Limit) -> TooManySituations {
  visits_to = visits.by_scene(story, situations)
  busiest = visits_to.find_max_by(there => there.size) else panic("a story has a scene")
  var variables = List<Text>()
  for index, variable in story.variables {
    if visits.varies(index, situations, visits_to[busiest]) { variables.push(variable.name) }
  }

  TooManySituations { limit, scene: story.scenes[busiest].name, variables }
}
