// Why the situations that are found are just those that a reader can reach. So a story is refused
// only for a mistake that she could meet, or for a count that's really over the limit.
part of explore

proof fn route_reaches(story: Story, route: Route) {
  claim if meaning.situation_after(story, route.picks) is some(end) { can_reach(story, end) }
}

proof fn outcome_is_reached(story: Story, from: Situation, pick: Int, to: Situation) {
  require can_reach(story, from)
  require meaning.offered(story, from).get(pick) is some(choice)
    and meaning.outcome(story, choice, from) == to
  claim can_reach(story, to)

  prove every route: Route {
    if meaning.situation_after(story, route.picks) == from { can_reach(story, to) }
  } by {
    route_reaches(story, Route { picks: route.picks + [pick] })
  }
}

proof fn is_over(story: Story, found: Set<Situation>, limit: Int) {
  require every situation in found.keys() { can_reach(story, situation) }
  claim if found.size > limit { not meaning.is_within(story, limit) }

  prove every listing: Listing {
    if meaning.lists_all(story, listing.situations) { found.size <= listing.situations.size }
  } by {
    pigeonhole(found.keys(), situation => situation, listing.situations)
  }
}

proof fn is_under(story: Story, listing: Listing, limit: Int) {
  require listing.situations.size <= limit and meaning.lists_all(story, listing.situations)
  claim meaning.is_within(story, limit)
}

proof fn none_is_missed(
  story: Story,
  situations: List<Situation>,
  passages: [Passage],
  limit: Int,
) {
  require 0 < passages.size <= limit and passages.size == situations.size
  require all_show(story, situations, passages)
  require meaning.situation_after(story, []) == situations[0]
  claim meaning.lists_all(story, situations)
  claim meaning.is_sound(story) and meaning.is_within(story, limit)

  prove every route: Route {
    if meaning.situation_after(story, route.picks) is some(end) { situations.has(end) }
  } by {
    draft_keeps_step(story, situations, passages, route.picks)
  }

  // Naming the list saves the prover a long search for it.
  is_under(story, Listing { situations }, limit)
}
