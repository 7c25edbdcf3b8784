// Why splitting ends with just the passages that read alike in each group.
part of merge

spec fn target_of(passages: [Passage], source: Int, pick: Int) -> Size? {
  (try passages.get(source)).targets.get(pick)
}

spec fn arrives(arrivals: [List<Arrival>], target: Int, arrival: Arrival) -> Bool {
  arrivals.get(target) is some(listed) and listed.has(arrival)
}

// The lists have just the choices that come before this source's pick.
spec fn are_arrivals(
  arrivals: [List<Arrival>],
  passages: [Passage],
  source: Int,
  pick: Int,
) -> Bool {
  arrivals.size == passages.size and every target in 0..passages.size {
    every arrival: Arrival {
      arrives(arrivals, target, arrival)
        == (target_of(passages, arrival.source, arrival.pick) == target
          and (arrival.source < source or (arrival.source == source and arrival.pick < pick)))
    }
  }
}

spec fn is_listed(sources: Map<Size, List<Size>>, pick: Size, source: Size) -> Bool {
  sources.get(pick) is some(listed) and listed.has(source)
}

spec fn enters(
  passages: [Passage],
  group_of: [Size],
  group: Int,
  source: Size,
  pick: Size,
) -> Bool {
  target_of(passages, source, pick) is some(target) and group_of.get(target) == group
}

spec fn are_sources(
  sources: Map<Size, List<Size>>,
  passages: [Passage],
  group_of: [Size],
  group: Int,
) -> Bool {
  every pick: Size {
    every source: Size {
      is_listed(sources, pick, source) == enters(passages, group_of, group, source, pick)
    }
  }
}

spec fn are_together(group_of: [Size], a: Size, b: Size) -> Bool {
  a < group_of.size and b < group_of.size and group_of[a] == group_of[b]
}

spec fn is_split_by(before: [Size], after: [Size], sources: Map<Size, List<Size>>) -> Bool {
  every a: Size {
    every b: Size {
      are_together(after, a, b)
        == (are_together(before, a, b)
          and every pick: Size { is_listed(sources, pick, a) == is_listed(sources, pick, b) })
    }
  }
}

// Passages in one group have the same wording. If a choice takes them to different groups, one of
// those is `next` or later, and so will still be used to split them.
spec fn is_settled_below(passages: [Passage], group_of: [Size], next: Int) -> Bool {
  group_of.size == passages.size and every a: Size {
    every b: Size {
      if are_together(group_of, a, b) { is_pair_settled(passages, group_of, next, a, b) }
    }
  }
}

spec fn is_pair_settled(
  passages: [Passage],
  group_of: [Size],
  next: Int,
  a: Size,
  b: Size,
) -> Bool {
  passages.get(a) is some(first)
    and passages.get(b) is some(second)
    and first.wording.value == second.wording.value
    and every pick: Size {
      if target_of(passages, a, pick) is some(x) and target_of(passages, b, pick) is some(y) {
        x < group_of.size
          and y < group_of.size
          and (group_of[x] == group_of[y] or group_of[x] >= next or group_of[y] >= next)
      }
    }
}

spec fn keeps_alike_together(passages: [Passage], group_of: [Size]) -> Bool {
  every a: Size {
    every b: Size {
      if a < passages.size and b < passages.size and read_alike(passages, a, b) {
        are_together(group_of, a, b)
      }
    }
  }
}

proof fn first_pick(passages: [Passage], start: Size, pick: Size, target: Size, picks: [Int]) {
  require target_of(passages, start, pick) == target
  claim position_after(passages, start, [Int(pick)] + picks)
    == position_after(passages, target, picks)

  if picks.size > 0 {
    first_pick(passages, start, pick, target, picks[..picks.size - 1])
  }
}

proof fn alike_have_one_wording(passages: [Passage], a: Size, b: Size) {
  require a < passages.size and b < passages.size and read_alike(passages, a, b)
  claim passages[a].wording.value == passages[b].wording.value
}

proof fn alike_stay_alike(passages: [Passage], a: Size, b: Size, pick: Size) {
  require are_linked(passages)
    and a < passages.size
    and b < passages.size
    and read_alike(passages, a, b)
  claim match target_of(passages, a, pick) {
    some(x) => target_of(passages, b, pick) is some(y)
      and x < passages.size
      and y < passages.size
      and read_alike(passages, x, y)
    none => target_of(passages, b, pick) is none
  }

  alike_have_one_wording(passages, a, b)
  if target_of(passages, a, pick) is some(x) and target_of(passages, b, pick) is some(y) {
    prove every route: Route {
      wording_after(passages, x, route.picks) == wording_after(passages, y, route.picks)
    } by {
      first_pick(passages, a, pick, x, route.picks)
      first_pick(passages, b, pick, y, route.picks)
    }
  }
}

proof fn wordings_are_a_start(passages: [Passage], group_of: [Size]) {
  require are_linked(passages) and group_of.size == passages.size
  require every a in 0..passages.size {
    every b in 0..passages.size {
      (group_of[a] == group_of[b]) == (passages[a].wording == passages[b].wording)
    }
  }

  claim is_settled_below(passages, group_of, 0)
  claim keeps_alike_together(passages, group_of)
}

proof fn one_more_is_settled(
  passages: [Passage],
  before: [Size],
  after: [Size],
  next: Size,
  sources: Map<Size, List<Size>>,
) {
  require are_linked(passages) and are_sources(sources, passages, before, next)
  require is_settled_below(passages, before, next) and keeps_alike_together(passages, before)
  require is_split_by(before, after, sources) and moved_only_to_new(before, next + 1, after)
  claim is_settled_below(passages, after, next + 1)
  claim keeps_alike_together(passages, after)

  prove every a: Size {
    every b: Size {
      if a < passages.size and b < passages.size and read_alike(passages, a, b) {
        are_together(after, a, b)
      }
    }
  } by {
    prove every pick: Size { is_listed(sources, pick, a) == is_listed(sources, pick, b) } by {
      alike_stay_alike(passages, a, b, pick)
    }
  }
}

proof fn settled_keep_step(
  passages: [Passage],
  group_of: [Size],
  next: Int,
  a: Size,
  b: Size,
  picks: [Int],
) {
  require are_linked(passages) and is_settled_below(passages, group_of, next)
  require (every group in group_of { group < next }) and are_together(group_of, a, b)
  claim match position_after(passages, a, picks) {
    some(x) => position_after(passages, b, picks) is some(y) and are_together(group_of, x, y)
    none => position_after(passages, b, picks) is none
  }

  if picks.size > 0 {
    settled_keep_step(passages, group_of, next, a, b, picks[..picks.size - 1])
  }
}

proof fn settled_is_exact(passages: [Passage], group_of: [Size], next: Int) {
  require are_linked(passages) and is_settled_below(passages, group_of, next)
  require (every group in group_of { group < next }) and keeps_alike_together(passages, group_of)
  claim groups_are_exact(passages, group_of)

  prove every a: Size {
    every b: Size {
      if are_together(group_of, a, b) { read_alike(passages, a, b) }
    }
  } by {
    prove every route: Route {
      wording_after(passages, a, route.picks) == wording_after(passages, b, route.picks)
    } by {
      settled_keep_step(passages, group_of, next, a, b, route.picks)
    }
  }
}

proof fn exact_groups_agree(passages: [Passage], moved_to: [Size], kept: [Size]) {
  require are_linked(passages) and groups_are_exact(passages, moved_to)
  require is_numbering(passages.size, moved_to, kept)
  claim every a: Size {
    if a < passages.size { agree(passages[a], passages[kept[moved_to[a]]], moved_to) }
  } by {
    alike_agree(passages, moved_to, a, kept[moved_to[a]])
  }
}

proof fn alike_agree(passages: [Passage], moved_to: [Size], a: Size, b: Size) {
  require are_linked(passages)
    and groups_are_exact(passages, moved_to)
    and are_together(moved_to, a, b)
  claim agree(passages[a], passages[b], moved_to)

  prove every pick in 0..passages[a].targets.size {
    moved_to.get(passages[a].targets[pick]) == moved_to.get(passages[b].targets[pick])
  } by {
    alike_stay_alike(passages, a, b, pick)
  }
}
