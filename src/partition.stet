// The numbers below some size, in groups that can be split but never joined.

pub type Partition { pub readonly group_of: List<Size>, pub readonly groups: List<Set<Size>> }
  claim are_consistent(@group_of, @groups)

pub spec fn are_consistent(group_of: [Size], groups: [Set<Size>]) -> Bool {
  (every item in 0..group_of.size { group_of[item] < groups.size })
    and every group in 0..groups.size {
      every item: Size { groups[group].has(item) == (group_of.get(item) == group) }
    }
}

// Each item is where it was, or else in a group that came after the first `group_count`.
pub spec fn moved_only_to_new(before: [Size], group_count: Int, after: [Size]) -> Bool {
  after.size == before.size
    and every item in 0..before.size { after[item] == before[item] or after[item] >= group_count }
}

// Items start in the same group if their keys are equal.
pub fn Partition.by_key<K: Key + Copy + Owned>(keys: [K]) -> Partition {
  claim result.group_of.size == keys.size
  claim every a in 0..keys.size {
    every b in 0..keys.size {
      (result.group_of[a] == result.group_of[b]) == (keys[a] == keys[b])
    }
  }

  var seen = Set<K>(), group_of = List<Size>(), groups = List<Set<Size>>()
  for item, key in keys {
    invariant group_of.size == item
      and groups.size == seen.size
      and are_consistent(group_of, groups)
    invariant every done in 0..item { seen.position(keys[done]) == group_of[done] }

    group = seen.position(key) else seen.size
    if seen.add(key) { groups.push(Set()) }
    groups[group].add(item)
    group_of.push(group)
  }

  Partition { group_of, groups }
}

// Separates the marked items from the others, in time that depends only on how many are marked.
pub fn Partition.split(edit self, marked: [Size]) {
  proved require every item in marked { item < @group_of.size }
  claim @groups.size >= old @groups.size
  claim moved_only_to_new(old @group_of, old @groups.size, @group_of)
  claim every a in 0..@group_of.size {
    every b in 0..@group_of.size {
      (@group_of[a] == @group_of[b])
        == ((old @group_of)[a] == (old @group_of)[b] and marked.has(a) == marked.has(b))
    }
  }

  spec before = @group_of
  touched = by_group(@group_of, marked)
  for group, chosen in touched {
    invariant @groups.size >= old @groups.size
    invariant moved_only_to_new(before, old @groups.size, @group_of)
    invariant every a in 0..before.size {
      if _rest.has(before[a]) { @group_of[a] == before[a] }
    }

    invariant every a in 0..before.size {
      every b in 0..before.size {
        (@group_of[a] == @group_of[b])
          == (before[a] == before[b] and (_rest.has(before[a]) or marked.has(a) == marked.has(b)))
      }
    }

    @divide(group, chosen)
  }
}

fn by_group(group_of: [Size], items: [Size]) -> Map<Size, Set<Size>> {
  claim is_grouping(result, group_of, items)

  var grouped = Map<Size, Set<Size>>()
  for done, item in items {
    invariant is_grouping(grouped, group_of, items[..done])

    grouped.get_or_insert(group_of[item], Set()).add(item)
  }

  grouped
}

spec fn is_grouping(grouped: Map<Size, Set<Size>>, group_of: [Size], items: [Size]) -> Bool {
  (every item in items { item < group_of.size and grouped.has(group_of[item]) })
    and every group: Size {
      if grouped.get(group) is some(members) {
        group_of.has(group) and every item: Size {
          members.has(item) == (items.has(item) and group_of.get(item) == group)
        }
      }
    }
}

// It's always the smaller side that moves, so that no item moves more than log n times.
fn Partition.divide(edit self, group: Size, chosen: Set<Size>) {
  proved require group < @groups.size
  proved require every item: Size {
    if chosen.has(item) { @group_of.get(item) == group }
  }

  claim @groups.size >= old @groups.size
  claim moved_only_to_new(old @group_of, old @groups.size, @group_of)
  claim every a in 0..@group_of.size {
    (old @group_of)[a] == group or @group_of[a] == (old @group_of)[a]
  }

  claim every a in 0..@group_of.size {
    every b in 0..@group_of.size {
      (@group_of[a] == @group_of[b])
        == ((old @group_of)[a] == (old @group_of)[b] and chosen.has(a) == chosen.has(b))
    }
  }

  leaving = if chosen.size * 2 <= @groups[group].size {
    chosen
  } else {
    @groups[group].difference(chosen)
  }

  if not leaving.is_empty() { @move_to_new_group(group, leaving) }
}

fn Partition.move_to_new_group(edit self, group: Size, leaving: Set<Size>) {
  proved require group < @groups.size
  proved require every item: Size {
    if leaving.has(item) { @group_of.get(item) == group }
  }

  claim @groups.size == old @groups.size + 1 and @group_of.size == old @group_of.size
  claim every item in 0..@group_of.size {
    @group_of[item] == if leaving.has(item) { old @groups.size } else { (old @group_of)[item] }
  }

  new_group = @groups.size
  for item in leaving {
    invariant @group_of.size == old @group_of.size
    invariant every other in 0..@group_of.size {
      @group_of[other]
        == if leaving.has(other) and not _rest.has(other) {
          new_group
        } else {
          (old @group_of)[other]
        }
    }

    @group_of[item] = new_group
  }

  remove_each(edit @groups[group], leaving)
  @groups.push(leaving)
}

// Unlike `remove_all`, this doesn't keep the order, and so needn't visit the members that stay.
fn remove_each(edit members: Set<Size>, leaving: Set<Size>) {
  claim every item: Size {
    members.has(item) == ((old members).has(item) and not leaving.has(item))
  }

  for item in leaving { members.swap_remove(item) }
}
