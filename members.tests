fn stored(records: Set<u8>, is_sparse: Bool) -> Members {
  if is_sparse {
    :sparse(records.keys().sorted().map(record => Size(record)))
  } else {
    :dense(Selection.of(256, record => records.has(u8(record))))
  }
}

test "either form acts as a set" (
  a: List<u8>,
  b: List<u8>,
  both: List<u8>,
  is_a_sparse: Bool,
  is_b_sparse: Bool,
) {
  (set_a, set_b) = (Set.of(a + both), Set.of(b + both))
  (members_a, members_b) = (stored(set_a, is_a_sparse), stored(set_b, is_b_sparse))
  shared = set_a.intersection(set_b)
  expect members_a.count() == set_a.size
  expect members_a.count_shared(members_b) == shared.size
  expect members_a.intersection(members_b) == stored(shared, is_a_sparse or is_b_sparse)
}
