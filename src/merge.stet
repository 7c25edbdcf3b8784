// Merges the passages that read alike, by Hopcroft's algorithm. Passages start in one group if they
// have the same wording, and groups are split until their choices agree too. Going that way round
// is what lets copies of a loop merge.
part proofs/merge

import ./book { Book, Passage, Route, are_linked, position_after, read_alike, wording_after }
import ./partition { Partition, moved_only_to_new }
import ./renumber { agree, is_numbering }

// `moved_to` has the position in `book` of each of the draft's passages.
pub data Merged { book: Book, moved_to: List<Size> }

pub fn merge(draft: Book) -> Merged {
  claim result.moved_to.get(0) == 0
  claim result.book.passages.size <= draft.passages.size
  claim renumber.reads_the_same(draft.passages, result.book.passages, result.moved_to)

  // Two passages merge if they read alike from there on, and only then.
  claim groups_are_exact(draft.passages, result.moved_to)

  claim book.are_distinct(result.book.passages)

  group_of = group_alike(draft.passages)
  (moved_to, kept) = number_groups(group_of)
  proof exact_groups_agree(draft.passages, moved_to, kept)
  merged = renumber.renumber(draft, moved_to, kept)
  proof renumber.distinct_if_alike_share(draft.passages, merged.passages, moved_to, kept)
  Merged { book: merged, moved_to }
}

pub spec fn groups_are_exact(passages: [Passage], group_of: [Size]) -> Bool {
  group_of.size == passages.size and every a: Size {
    every b: Size {
      if a < passages.size and b < passages.size {
        (group_of[a] == group_of[b]) == read_alike(passages, a, b)
      }
    }
  }
}

fn group_alike(passages: [Passage]) -> List<Size> {
  proved require are_linked(passages)
  claim groups_are_exact(passages, result)

  arrivals = arrivals_at_each(passages)
  var alike = Partition.by_key(passages.map(passage => passage.wording)), next: Size = 0
  proof wordings_are_a_start(passages, alike.group_of)
  while next < alike.groups.size {
    invariant is_settled_below(passages, alike.group_of, next)
    invariant keeps_alike_together(passages, alike.group_of)

    spec before = alike.group_of
    sources = sources_by_pick(arrivals, alike.groups[next])
    prove are_sources(sources, passages, before, next)
    split_by_each(edit alike, sources)
    proof one_more_is_settled(passages, before, alike.group_of, next, sources)
    next += 1
  }

  proof settled_is_exact(passages, alike.group_of, next)
  alike.group_of
}

// A choice, seen from the passage that it leads to.
data Arrival { source: Size, pick: Size }

fn arrivals_at_each(passages: [Passage]) -> List<List<Arrival>> {
  claim are_arrivals(result, passages, passages.size, 0)

  var arrivals = List.filled(passages.size, List<Arrival>())
  for source, passage in passages {
    for pick, target in passage.targets {
      invariant are_arrivals(arrivals, passages, source, pick)

      arrivals[target].push(Arrival { source, pick })
    }
  }

  arrivals
}

// The passages whose first choice leads into `group`, those whose second does, and so on.
fn sources_by_pick(arrivals: [List<Arrival>], group: Set<Size>) -> Map<Size, List<Size>> {
  claim every arrival: Arrival {
    is_listed(result, arrival.pick, arrival.source)
      == any target in group { arrives(arrivals, target, arrival) }
  }

  var sources = Map<Size, List<Size>>()
  for target in group { add_sources(edit sources, arrivals[target]) }

  sources
}

fn add_sources(edit sources: Map<Size, List<Size>>, arrivals: [Arrival]) {
  claim every other: Arrival {
    is_listed(sources, other.pick, other.source)
      == (is_listed(old sources, other.pick, other.source) or arrivals.has(other))
  }

  for done, arrival in arrivals {
    invariant every other: Arrival {
      is_listed(sources, other.pick, other.source)
        == (is_listed(old sources, other.pick, other.source) or arrivals[..done].has(other))
    }

    sources.get_or_insert(arrival.pick, []).push(arrival.source)
  }
}

fn split_by_each(edit alike: Partition, sources: Map<Size, List<Size>>) {
  proved require every _, marked in sources {
    every item in marked { item < alike.group_of.size }
  }

  claim moved_only_to_new((old alike).group_of, (old alike).groups.size, alike.group_of)
  claim is_split_by((old alike).group_of, alike.group_of, sources)

  spec before = alike
  for _, marked in sources {
    invariant alike.groups.size >= before.groups.size
    invariant moved_only_to_new(before.group_of, before.groups.size, alike.group_of)
    invariant every a in 0..alike.group_of.size {
      every b in 0..alike.group_of.size {
        (alike.group_of[a] == alike.group_of[b])
          == (before.group_of[a] == before.group_of[b] and every pick: Size {
            _rest.has(pick) or is_listed(sources, pick, a) == is_listed(sources, pick, b)
          })
      }
    }

    alike.split(marked)
  }
}

// Numbers the groups in the order of their first members, and lists those members.
fn number_groups(group_of: [Size]) -> (List<Size>, List<Size>) {
  proved require group_of.size > 0
  claim is_numbering(group_of.size, result.0, result.1) and result.1.size <= group_of.size
  claim every a in 0..group_of.size {
    every b in 0..group_of.size { (result.0[a] == result.0[b]) == (group_of[a] == group_of[b]) }
  }

  var seen = Set<Size>(), moved_to = List<Size>(), kept = List<Size>()
  for position, group in group_of {
    invariant moved_to.size == position and kept.size == seen.size
    invariant if position == 0 { kept.size == 0 } else { is_numbering(position, moved_to, kept) }
    invariant every done in 0..position { seen.position(group_of[done]) == moved_to[done] }

    moved_to.push(seen.position(group) else seen.size)
    if seen.add(group) { kept.push(position) }
  }

  (moved_to, kept)
}
