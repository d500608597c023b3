import ./tests/helpers/sequences { counting }

fn edges(count: BandCount, values: [F64]) -> List<F64> {
  choose(:bands(count), values.map(value => some(value)))
}

fn floats(numbers: [Int]) -> List<F64> { numbers.map(number => F64(number)) }

expect edges(4, floats(counting(0, 99)).reversed()) == [25.0, 50.0, 75.0]
expect edges(4, []).is_empty() and edges(4, [7.0, 7.0]).is_empty()
expect edges(Int.max_value(), [3.0, 1.0, 2.0]) == [2.0, 3.0]
expect edges(2, [F64.infinity(), -F64.infinity()]) == [F64.infinity()]
expect choose(:bands(2), [none, none, none, 1.0, 2.0, 3.0, 4.0]) == [3.0]
expect choose(:at([5.0, 1.0, 5.0]), []) == [1.0, 5.0]

test "a cut has no needless decimal places" {
  expect edges(4, [-0.75, -0.5, 0.1 + 0.2, 12.34]) == [-0.5, 0.0, 12.0]
  expect edges(4, [0.625_51, 0.625_597_028_5]) == [0.625_59]
  expect edges(4, [0.28, 0.29, 1e300]) == [0.29, 1e300]
  expect edges(4, [0.27, 0.29, 1.0, 1.001]) == [0.29, 1.0, 1.001]
}

test "a very small cut has no needless decimal places" {
  expect edges(4, [1.2345e-19, 2.3456e-19, 7.891e-17]) == [2e-19, 7e-17]
}

test "a feature with few values is cut at each, however rare" {
  expect edges(4, List.filled(97, 0.0) + [1.0, 2.0, 3.0]) == [1.0, 2.0, 3.0]
}

test "a feature that's nearly always 0 is cut on both sides of 0" {
  values = counting(-5, -1) + List.filled(990, 0) + counting(1, 5)
  expect edges(4, floats(values)) == [-3.0, 0.0, 1.0]
}

test "a band with an odd number of records is split nearest to its true middle" {
  // The parts can have 1 and 4 records, or 3 and 2.
  expect edges(3, List.filled(20, 0.0) + [1.0, 2.0, 2.0, 3.0, 3.0]) == [1.0, 3.0]
}

test "the two zeros are one value" {
  expect edges(4, [-1.0, -0.0, 0.0]).map(cut => cut.bits()) == [0]
}

test "every band has records, and there are as many bands as there can be" (
  values: List<i8>,
  extra: u8,
) {
  count = 2 + Int(extra) % 8
  cuts = edges(count, values.map(value => F64(value)))
  expect cuts.size == max(min(count, Set.of(values).size) - 1, 0)
  expect cuts.is_sorted() and Set.of(cuts.map(cut => cut.bits())).size == cuts.size
  for cut in cuts {
    expect values.any(value => F64(value) == cut) and values.any(value => F64(value) < cut)
  }
}
