test "it counts across the ends of words" {
  total = each(0, 1, 63, 64, 65, 128, 1000)
  evens = Selection.of(total, record => record % 2 == 0)
  thirds = Selection.of(total, record => record % 3 == 0)
  sixths = evens.intersection(thirds)
  expect Selection.of(total, _ => true).count() == total
  expect evens.count_shared(thirds) == total.ceil_div(6) and sixths.count() == total.ceil_div(6)
  for record in 0..total { expect sixths.has(record) == (record % 6 == 0) }
}
