test "a limit is from 0 to 1" {
  limit = each(-0.01, 1.01, 25.0, -5e-324, F64.infinity(), -F64.infinity(), F64.nan())
  expect RateLimits(lowest: limit) fails NotARate { .. }
  expect RateLimits(highest: limit) fails NotARate { .. }
}

test "a refusal names the first limit that's wrong" {
  (lowest, highest) = each((25.0, 50.0), (0.1, 25.0))
  _ = RateLimits(lowest, highest) catch e {
    expect "{e}" == "a limit on the rate has to be from 0 to 1, and 25 isn't"
    return
  }

  panic("it should be refused")
}

expect RateLimits() == no_limits
expect RateLimits(lowest: -0.0, highest: 1.0) == no_limits

test "exactly a limit is within it, and one record more or less isn't" {
  scale = each(1, 7, 1_000_000)
  for hundredths in 1..10_000 {
    limit = "0.{hundredths.zero_pad(4)}".to_float() else panic("that's a number")
    (hits, size) = (hundredths * scale, 10_000 * scale)
    expect RateLimits(lowest: limit, highest: limit).allow(hits, size)
    expect not RateLimits(lowest: limit).allow(hits, size + 1)
    expect not RateLimits(highest: limit).allow(hits, size - 1)
  }
}

test "0% allows no hit, and 100% no miss" {
  size = each(1, 1_000_000_000_000)
  expect RateLimits(highest: 0.0).allow(0, size) and not RateLimits(highest: 0.0).allow(1, size)
  expect RateLimits(lowest: 1.0).allow(size, size)
  expect not RateLimits(lowest: 1.0).allow(size - 1, size)
}

test "nothing is within limits that cross" {
  expect not RateLimits(lowest: 0.5, highest: 0.3).allow(each(0..=10), 10)
}
