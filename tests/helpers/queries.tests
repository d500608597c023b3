// What the package and a model are both asked.
import random
import subgroups { BandCount, Condition, Direction, RateLimits }

pub type Few = Int where 0 <= it <= 3

pub type Quarters = Int where 0 <= it <= 4

// A search takes this and its `top`.
pub data Query {
  min_size: Int,
  max_conditions: Int,
  direction: Direction,
  band_count: BandCount = 8,
  // The limits on the rate, in percent.
  lowest: Int = 0,
  highest: Int = 100,
}

// All that a breakdown takes.
pub data Request {
  query: Query,
  max_causes: Int,
  min_strength: Size,
  known: List<List<Condition>> = [],
}

pub fn limits_of(query: Query) -> RateLimits {
  RateLimits(F64(query.lowest) / 100.0, F64(query.highest) / 100.0)
}

// Small groups often have a rate that's exactly one of these.
pub fn with_random_limits(query: Query, edit rng: random.Rng) -> Query {
  percents = [0, 10, 20, 25, 30, 40, 50, 60, 70, 75, 80, 90, 100]
  (a, b) = (percents[rng.below(percents.size)], percents[rng.below(percents.size)])
  (lowest, highest) = [(a, 100), (0, b), (min(a, b), max(a, b))][rng.below(3)]
  Query { ..query, lowest, highest }
}
