// Why the situations that are found are just what's remembered of those that a reader can reach. So
// a story is refused only for a mistake that she could meet, or for a count that's really over the
// limit.
part of explore

spec fn is_counted(story: Story, situation: Situation) -> Bool {
  any route: Route { remembered_after(story, route.picks) == situation }
}

proof fn route_is_counted(story: Story, route: Route) {
  claim if remembered_after(story, route.picks) is some(end) { is_counted(story, end) }
}

proof fn route_keeps_size(story: Story, picks: [Int]) {
  claim if meaning.situation_after(story, picks) is some(end) {
    end.values.size == story.variables.size
  }

  if picks.size > 0 { route_keeps_size(story, picks[..picks.size - 1]) }
}

proof fn mistake_is_real(story: Story, situation: Situation) {
  require is_counted(story, situation)
  claim if meaning.is_sound(story) { not meaning.has_mistake(story, situation) }
  claim situation.values.size == story.variables.size

  prove every route: Route {
    if remembered_after(story, route.picks) == situation {
      situation.values.size == story.variables.size
        and (not meaning.is_sound(story) or not meaning.has_mistake(story, situation))
    }
  } by {
    route_keeps_size(story, route.picks)
    if meaning.situation_after(story, route.picks) is some(whole) {
      needs.forgetting_is_harmless(story, whole)
    }
  }
}

proof fn outcome_is_counted(story: Story, from: Situation, pick: Int, to: Situation) {
  require is_counted(story, from)
  require meaning.offered(story, from).get(pick) is some(choice)
    and remembered_outcome(story, choice, from) == to
  claim is_counted(story, to)

  prove every route: Route {
    if remembered_after(story, route.picks) == from { is_counted(story, to) }
  } by {
    if meaning.situation_after(story, route.picks) is some(whole) {
      needs.forgetting_is_harmless(story, whole)
    }

    route_is_counted(story, Route { picks: route.picks + [pick] })
  }
}

proof fn is_over(story: Story, found: Set<Situation>, limit: Int) {
  require every situation in found.keys() { is_counted(story, situation) }
  claim if found.size > limit { not meaning.is_within(story, limit) }

  prove every listing: Listing {
    if meaning.lists_all(story, listing.situations) { found.size <= listing.situations.size }
  } by {
    pigeonhole(found.keys(), situation => situation, listing.situations)
  }
}

proof fn is_under(story: Story, listing: Listing, limit: Int) {
  require listing.situations.size <= limit and meaning.lists_all(story, listing.situations)
  claim meaning.is_within(story, limit)
}

proof fn none_is_missed(
  story: Story,
  situations: List<Situation>,
  passages: [Passage],
  limit: Int,
) {
  require 0 < passages.size <= limit and passages.size == situations.size
  require all_show(story, situations, passages)
  require remembered_after(story, []) == situations[0]
  claim meaning.lists_all(story, situations)
  claim meaning.is_sound(story) and meaning.is_within(story, limit)

  prove every route: Route {
    if meaning.situation_after(story, route.picks) is some(end) {
      situations.has(remembered(story, end)) and not meaning.has_mistake(story, end)
    }
  } by {
    draft_keeps_step(story, situations, passages, route.picks)
    if meaning.situation_after(story, route.picks) is some(whole) {
      needs.forgetting_is_harmless(story, whole)
    }
  }

  // Naming the list saves the prover a long search for it.
  is_under(story, Listing { situations }, limit)
}
