// The lowest and the highest rate that a group may have.

// Each is a share from 0 to 1. If the lowest is above the highest, no rate is within them.
pub type RateLimits { pub readonly lowest: F64, pub readonly highest: F64 }

pub const no_limits = RateLimits { lowest: 0.0, highest: 1.0 }

// This isn't a case of Problem, and a search can't fail with it, so that a program that sets no
// limit has nothing more to handle.
pub data NotARate { limit: F64 }

pub NotARate is Shown {
  fn text(self) -> Text {
    "a limit on the rate has to be from 0 to 1, and {@limit} isn't"
  }
}

// A limit is a share, as a group's rate() is, so 25% is 0.25.
pub fn RateLimits.new(lowest: F64 = 0.0, highest: F64 = 1.0) -> RateLimits fails NotARate {
  claim succeeds == (0.0 <= lowest <= 1.0 and 0.0 <= highest <= 1.0)
  claim if succeeds { result.lowest == lowest and result.highest == highest }

  for limit in [lowest, highest] {
    if not (0.0 <= limit <= 1.0) { fail NotARate { limit } }
  }

  RateLimits { lowest, highest }
}

// A quotient rounds just as a written number does, so 7 / 100 is exactly 0.07. Multiplying the
// limit by the size would be wrong, since 0.07 * 100 comes out just over 7.
pub fn RateLimits.allow(self, hits: Size, size: Size) -> Bool {
  claim result == has_rate_within(hits, size, self)

  @lowest <= F64(hits) / F64(size) <= @highest
}

// A proof's numbers have no bounds, but any count of records is a Size.
pub spec fn has_rate_within(hits: Int, size: Int, limits: RateLimits) -> Bool {
  opaque
  0 <= hits <= 1 << 56
    and 0 <= size <= 1 << 56
    and limits.lowest <= F64(hits) / F64(size) <= limits.highest
}

// So a caller who sets no limit never loses a group, however its rate rounds.
pub proof fn no_limits_allow_any_group(hits: Size, size: Size) {
  claim if hits <= size and size > 0 { has_rate_within(hits, size, no_limits) }
}
