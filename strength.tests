test "a strength is the excess over how far a random half would stray" {
  // The excess is 12.5 or -12.5, and the divisor is 2.5.
  group = each(Counts { hits: 35, misses: 10 }, Counts { hits: 10, misses: 35 })
  strength = Strength.of(group, Counts { hits: 50, misses: 50 })
  expect strength.to_float() == 5.0
  expect strength.is_at_least(0) and strength.is_at_least(5) and not strength.is_at_least(6)
}

test "the divisor goes by both the hits and the misses" {
  // The excess is 6, and the divisor is 1.5.
  strength = Strength.of(Counts { hits: 8, misses: 12 }, Counts { hits: 10, misses: 90 })
  expect strength.to_float() == 4.0 and strength.is_at_least(4) and not strength.is_at_least(5)
}

// A group that has all the hits and no misses has the strength of the root of the number of
// records, if half of those are hits.
test "rounding doesn't decide, however many records there are" {
  root = each(2, 6, 1000, 123_456_790, 1 << 28)
  half = root * root / 2
  overall = Counts { hits: half, misses: half }
  exact = Strength.of(Counts { hits: half, misses: 0 }, overall)
  expect exact.to_float() == F64(root) and exact.is_at_least(root)
  expect not exact.is_at_least(root + 1) and not exact.is_at_least(1 << 56)
  expect not Strength.of(Counts { hits: half - 1, misses: 0 }, overall).is_at_least(root)
}
