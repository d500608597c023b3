// Says what the next cause has to be. It's best.stet's rule for the first group, with every count
// taken among the records that are left, and with the whole dataset's conditions and their order.
// Only claims use it.

part proofs/best_cause

import ./best { Description, is_made_from_fewer }
import ./condition { Condition }
import ./criteria { CauseCriteria, Criteria }
import ./dataset { Dataset }
import ./rate_limits { has_rate_within }
import ./score { Direction, exact_score }
import ./strength

pub spec fn size_among(dataset: Dataset, left: [Int], description: [Condition]) -> Int {
  left.count(record => dataset.fits(record, description))
}

pub spec fn hits_among(dataset: Dataset, left: [Int], description: [Condition]) -> Int {
  left.count(record => dataset.fits(record, description) and dataset.hits.picks(record))
}

spec fn score_among(
  dataset: Dataset,
  left: [Int],
  description: [Condition],
  direction: Direction,
) -> Int {
  exact_score(
    size_among(dataset, left, description),
    hits_among(dataset, left, description),
    left.size,
    left.count(record => dataset.hits.picks(record)),
    direction,
  )
}

spec fn qualifies(
  dataset: Dataset,
  left: [Int],
  description: [Condition],
  criteria: Criteria,
) -> Bool {
  opaque
  dataset.offers_in_order(description)
    and 1 <= description.size <= criteria.max_conditions
    and size_among(dataset, left, description) >= criteria.min_size
    and has_rate_within(
      hits_among(dataset, left, description),
      size_among(dataset, left, description),
      criteria.limits,
    )
    and every shorter: Description {
      if is_made_from_fewer(shorter.conditions, description) {
        score_among(dataset, left, shorter.conditions, criteria.direction)
          < score_among(dataset, left, description, criteria.direction)
      }
    }
}

spec fn is_better(
  dataset: Dataset,
  left: [Int],
  a: [Condition],
  b: [Condition],
  direction: Direction,
) -> Bool {
  opaque
  score_a = score_among(dataset, left, a, direction)
  score_b = score_among(dataset, left, b, direction)
  if score_a != score_b { return score_a > score_b }
  if a.size != b.size { return a.size < b.size }
  (size_a, size_b) = (size_among(dataset, left, a), size_among(dataset, left, b))
  if size_a != size_b { return size_a < size_b }
  any at in 0..a.size {
    identical(a[..at], b[..at]) and dataset.comes_before(a[at], b[at])
  }
}

pub spec fn is_strong(dataset: Dataset, left: [Int], description: [Condition], least: Int) -> Bool {
  opaque
  hits = left.count(record => dataset.hits.picks(record))
  strength.reaches(score_among(dataset, left, description, :either), hits, left.size - hits, least)
}

pub spec fn is_next_cause(
  dataset: Dataset,
  left: [Int],
  description: [Condition],
  criteria: CauseCriteria,
) -> Bool {
  opaque
  qualifies(dataset, left, description, criteria.group)
    and is_strong(dataset, left, description, criteria.min_strength)
    and every other: Description {
      if qualifies(dataset, left, other.conditions, criteria.group) {
        identical(description, other.conditions)
          or is_better(dataset, left, description, other.conditions, criteria.group.direction)
      }
    }
}

// Says whether any description at all, the best or not, both qualifies and is strong enough.
pub spec fn has_cause(dataset: Dataset, left: [Int], criteria: CauseCriteria) -> Bool {
  opaque
  any description: Description {
    qualifies(dataset, left, description.conditions, criteria.group)
      and is_strong(dataset, left, description.conditions, criteria.min_strength)
  }
}
