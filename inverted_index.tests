test "it finds the records that each later set shares with a group" {
  sets: List<List<Size>> = [[1, 2, 3], [], [2, 3], [4], [2, 5]]
  var index = InvertedIndex.of(sets.map(set => set[..]), 6)
  expect index.sharing([1, 2, 3], 0) == Map.of_pairs([(2, [1, 2]), (4, [1])])
  expect index.sharing([1, 2, 3], 2) == Map.of_pairs([(4, [1])])
  expect index.sharing([4, 5], 0) == Map.of_pairs([(3, [0]), (4, [1])])
  expect index.sharing([0, 1], 0).is_empty() and index.sharing([], 0).is_empty()
}
