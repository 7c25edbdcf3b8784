// Why a draft reads as its story does, and has no passage that can't be reached.
part of explore

spec fn remembered_after(story: Story, picks: [Int]) -> Situation? {
  remembered(story, try meaning.situation_after(story, picks))
}

spec fn are_positions(positions: [Size], wanted: [Situation], situations: [Situation]) -> Bool {
  positions.size == wanted.size
    and every pick in 0..wanted.size { situations.get(positions[pick]) == wanted[pick] }
}

// The passage has the situation's wording, and its choices lead where the story's do.
spec fn shows(story: Story, situations: [Situation], passage: Passage, position: Int) -> Bool {
  situations.get(position) is some(situation)
    and not meaning.has_mistake(story, situation)
    and meaning.is_shown(passage.wording.value, story, situation)
    and passage.targets.size == passage.wording.labels.size
    and every pick, choice in meaning.offered(story, situation) {
      passage.targets[pick] < situations.size
        and remembered_outcome(story, choice, situation) == situations[passage.targets[pick]]
    }
}

spec fn all_show(story: Story, situations: [Situation], passages: [Passage]) -> Bool {
  every position in 0..passages.size { shows(story, situations, passages[position], position) }
}

spec fn follows_earlier(passages: [Passage], position: Int) -> Bool {
  any from in 0..passages.size {
    from < position and any target in passages[from].targets { target == position }
  }
}

proof fn one_more_shows(
  story: Story,
  known: [Situation],
  found: [Situation],
  passages: [Passage],
  passage: Passage,
) {
  require known.is_prefix_of(found) and all_show(story, known, passages)
  require shows(story, found, passage, passages.size)
  claim all_show(story, found, passages + [passage])
}

proof fn new_ones_follow(passages: [Passage], passage: Passage, known: Int, found: Int) {
  require passages.size < known
  require every position in 1..known { follows_earlier(passages, position) }
  require every position in known..found {
    any target in passage.targets { target == position }
  }

  claim every position in 1..found { follows_earlier(passages + [passage], position) }
}

proof fn draft_keeps_step(
  story: Story,
  situations: [Situation],
  passages: [Passage],
  picks: [Int],
) {
  require 0 < passages.size == situations.size and all_show(story, situations, passages)
  require remembered_after(story, []) == situations[0]
  claim match book.position_after(passages, 0, picks) {
    some(position) =>
      position < situations.size and remembered_after(story, picks) == situations[position]
    none => meaning.situation_after(story, picks) is none
  }

  claim meaning.is_seen_after(book.wording_after(passages, 0, picks), story, picks)

  if picks.size > 0 {
    draft_keeps_step(story, situations, passages, picks[..picks.size - 1])
    if meaning.situation_after(story, picks[..picks.size - 1]) is some(from) {
      needs.forgetting_is_harmless(story, from)
    }
  }

  if meaning.situation_after(story, picks) is some(end) { needs.forgetting_is_harmless(story, end) }
}

proof fn draft_is_whole(story: Story, situations: [Situation], passages: [Passage]) {
  require passages.size == situations.size and all_show(story, situations, passages)
  require every position in 1..passages.size { follows_earlier(passages, position) }
  claim book.are_linked(passages)
  claim every position in 0..passages.size { book.is_reachable(passages, position) } by {
    reaches(passages, position)
  }
}

proof fn reaches(passages: [Passage], goal: Int) {
  require 0 <= goal < passages.size
  require every position in 1..passages.size { follows_earlier(passages, position) }
  decreases goal
  claim book.is_reachable(passages, goal)

  prove every from in 0..goal { book.is_reachable(passages, from) } by { reaches(passages, from) }
  prove every from in 0..goal {
    every target in passages[from].targets { book.is_reachable(passages, target) }
  } by {
    book.targets_are_reachable(passages, from)
  }
}
