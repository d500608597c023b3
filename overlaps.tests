test "it finds the records that each later set shares with a group" {
  sets: List<List<Size>> = [[1, 2, 3], [], [2, 3], [4], [2, 5]]
  var overlaps = Overlaps.of(sets.map(set => set[..]), 6)
  expect overlaps.sharing([1, 2, 3], 0) == Map.of_pairs([(2, [1, 2]), (4, [1])])
  expect overlaps.sharing([1, 2, 3], 2) == Map.of_pairs([(4, [1])])
  expect overlaps.sharing([4, 5], 0) == Map.of_pairs([(3, [0]), (4, [1])])
  expect overlaps.sharing([0, 1], 0).is_empty() and overlaps.sharing([], 0).is_empty()
}
