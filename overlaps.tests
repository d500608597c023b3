test "it finds the later sets that share enough records, and those that aren't listed" {
  overlaps = Overlaps.of([[1, 2, -3], none, [-3, 2], [4], [], [2, 5], none])
  expect overlaps.sharing([2, -3, 1], 1, 0) == [1, 2, 5, 6]
  expect overlaps.sharing([2, -3, 1], 2, 0) == [1, 2, 6]
  expect overlaps.sharing([2, -3, 1], 1, 2) == [5, 6]
  expect overlaps.sharing([], 1, 6).is_empty()
}
