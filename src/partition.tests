type Item = Size where it < 8

test "items stay together until a key or a split tells them apart" (
  keys: [Bool; 8],
  splits: List<List<Item>>,
) {
  var partition = Partition.by_key(keys)
  for marked in splits { partition.split(marked.map(item => Size(item))) }
  for a in 0..8 {
    for b in 0..8 {
      is_together = keys[a] == keys[b] and splits.all(marked => marked.has(a) == marked.has(b))
      expect partition.groups[partition.group_of[a]].has(b) == is_together
    }
  }

  expect partition.groups.all(group => not group.is_empty())
}

test "the smaller side becomes the new group" {
  var partition = Partition.by_key([true; 5])
  partition.split([0, 1, 2, 3])
  expect partition.group_of == [0, 0, 0, 0, 1]
  partition.split([1])
  expect partition.group_of == [0, 2, 0, 0, 1]
}
