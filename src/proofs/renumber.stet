// Why a renumbered book is whole, and reads as it did.
part of renumber

spec fn is_redirected(before: Passage, after: Passage, moved_to: [Size]) -> Bool {
  after.wording.value == before.wording.value
    and after.targets.size == before.targets.size
    and every pick in 0..before.targets.size {
      moved_to.get(before.targets[pick]) == after.targets[pick]
    }
}

spec fn is_image(before: [Passage], after: [Passage], moved_to: [Size]) -> Bool {
  moved_to.size == before.size and every position in 0..before.size {
    moved_to[position] < after.size
      and is_redirected(before[position], after[moved_to[position]], moved_to)
  }
}

proof fn image_keeps_step(
  before: [Passage],
  after: [Passage],
  moved_to: [Size],
  start: Size,
  picks: [Int],
) {
  require is_image(before, after, moved_to) and start < before.size
  claim match position_after(before, start, picks) {
    some(end) =>
      end < before.size and position_after(after, moved_to[start], picks) == moved_to[end]
    none => position_after(after, moved_to[start], picks) is none
  }

  if picks.size > 0 {
    image_keeps_step(before, after, moved_to, start, picks[..picks.size - 1])
  }
}

proof fn image_is_whole(before: [Passage], after: [Passage], moved_to: [Size], kept: [Size]) {
  require is_image(before, after, moved_to) and is_numbering(before.size, moved_to, kept)
  require after.size == kept.size and are_linked(before)
  require every position in 0..before.size { is_reachable(before, position) }
  claim are_linked(after)
  claim every position in 0..after.size { is_reachable(after, position) } by {
    image_reaches(before, after, moved_to, kept[position])
  }
}

proof fn image_reaches(before: [Passage], after: [Passage], moved_to: [Size], goal: Size) {
  require is_image(before, after, moved_to) and moved_to.get(0) == 0
  require goal < before.size and is_reachable(before, goal)
  claim is_reachable(after, moved_to[goal])

  prove every route: Route {
    if position_after(before, 0, route.picks) == goal { is_reachable(after, moved_to[goal]) }
  } by {
    image_keeps_step(before, after, moved_to, 0, route.picks)
  }
}

pub proof fn distinct_if_alike_share(
  before: [Passage],
  after: [Passage],
  moved_to: [Size],
  kept: [Size],
) {
  require is_numbering(before.size, moved_to, kept) and after.size == kept.size
  require reads_the_same(before, after, moved_to)
  require every a: Size {
    every b: Size {
      if a < before.size and b < before.size and book.read_alike(before, a, b) {
        moved_to[a] == moved_to[b]
      }
    }
  }

  claim book.are_distinct(after)
}
